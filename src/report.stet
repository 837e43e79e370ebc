// Puts the report together: the table, the tally and the questions. Its pieces are in report/.
import ./policy { Policy }
import ./report/asking { what_to_ask }
import ./report/columns { results_table }
import ./report/differences { largest_difference_line }
import ./results { Screened }
import ./screening { Verdict }

pub fn tally(results: [Screened]) -> Text {
  changed = results.filter(screened => screened.has_changed())
  counts = Verdict.all.map(now => "{changed.count(each => each.verdict == now)} to {now.name}")
  "* Changed for {changed.size} of {results.size}: {counts.join(", ")}.\n"
}

pub fn summary(results: [Screened], policy: Policy, compare: Bool = false) -> Text {
  var totals = tally(results)
  if compare { totals.add(largest_difference_line(results)) }

  var sections: List<Text> = [results_table(results, policy, compare), totals]
  for screened in results {
    if screened.verdict == :undecided { sections.push(what_to_ask(screened)) }
  }

  sections.join("\n")
}
