// Words the results for a caseworker.
import unicode
import ./case { Case, Natural }
import ./income { Range }
import ./old_screener { OldResult }
import ./screening { Comparison, Verdict }

// One applicant, as both screeners see them.
pub data Screened { case: Case, before: OldResult, verdict: Verdict, comparisons: List<Comparison> }

pub fn Screened.new(take case: Case, before: OldResult, limits: [Natural]) -> Screened {
  verdict = screening.verdict(case, limits)
  comparisons = screening.compare(case, limits)
  Screened { case, before, verdict, comparisons }
}

fn Screened.old_verdict(self) -> Verdict {
  if @before.is_eligible { :eligible } else { :ineligible }
}

fn Screened.has_changed(self) -> Bool { @verdict != @old_verdict() }

fn dollars(cents: i128) -> Text {
  whole = "{cents / 100}".with_commas()
  "${whole}.{Int(cents % 100).zero_pad(2)}"
}

// Rounding up makes the figure exceed a monthly limit just when the exact amount does.
fn monthly_dollars(yearly_cents: i128) -> Text { dollars((yearly_cents + 11) / 12) }

fn monthly_range(yearly: Range) -> Text {
  low = monthly_dollars(yearly.low)
  match yearly.high {
    some(high) if high == yearly.low => low
    some(high) => "{low} to {monthly_dollars(high)}"
    none => if yearly.low == 0 { "unknown" } else { "{low} or more" }
  }
}

fn comparison_cells(comparison: Comparison) -> List<Text> {
  ["{comparison.size}", monthly_range(comparison.countable), dollars(comparison.monthly_limit)]
}

// A household whose size is uncertain has a row for each size.
fn results_table(results: [Screened]) -> Text {
  var rows: List<List<Text>> = [["ID", "Name", "Old", "New", "Size", "Monthly income", "Limit"]]
  for screened in results {
    mark = if screened.has_changed() { " *" } else { "" }
    who: List<Text> = [
      screened.case.id,
      screened.case.name,
      screened.old_verdict().name,
      "{screened.verdict.name}{mark}",
    ]

    for at, comparison in screened.comparisons {
      start: List<Text> = if at == 0 { who } else { ["", "", "", ""] }
      rows.push(start + comparison_cells(comparison))
    }
  }

  unicode.format_table(rows, [:left, :left, :left, :left, :right, :right, :right])
}

fn tally(results: [Screened]) -> Text {
  changed = results.filter(screened => screened.has_changed())
  counts = Verdict.all.map(now => "{changed.count(each => each.verdict == now)} to {now.name}")
  "* Changed for {changed.size} of {results.size}: {counts.join(", ")}.\n"
}

pub fn summary(results: [Screened]) -> Text { "{results_table(results)}\n{tally(results)}" }
