import ./case { Case, Entry, Person }
import ./helpers { applicant, between, monthly, partner }
import ./python { OldResult }
import ./report/explain { working }

const office = Policy([1000, 1500])

fn screened(take case: Case) -> Screened {
  old_result = OldResult {
    is_eligible: true,
    household_size: 1,
    counts_opposing_party: false,
    income: 0,
    limit: 1000,
  }

  Screened(case, old_result, office)
}

test "when no one answer is enough, the open facts are still listed" {
  wide: List<Entry> = [monthly(between(0, 1500))]
  expect what_to_ask(screened(applicant(wide + wide, [partner(wide)], wide)))
    == "1 Ann is undecided.\n"
      + "  Not enough alone: Ann's pay\n".repeat(2)
      + "  Not enough alone: Pat's pay\n"
      + "  Not enough alone: pay\n"
}

test "a name can't add lines or escapes to the report" {
  case = Case { ..applicant([monthly(between(0, 2000))]), name: "Ann\n\u{1b}[2J" }
  text = summary([screened(case)], office)
  expect not text.contains("\u{1b}") and not text.contains("Ann\n")
}

test "the name that has the largest difference can't add lines or escapes" {
  case = Case { ..applicant([monthly(between(5, 5))]), id: "1\r", name: "Ann\n\u{1b}[2J" }
  expect largest_difference_line([screened(case)])
    == "Largest difference: 1\u{fffd} Ann\u{fffd}\u{fffd}[2J, +$0.05.\n"
}

// Everything that's printed of a case whose id, names and sources all have `typed` in them.
fn all_printed(typed: Str) -> Text {
  open = Entry { ..monthly(between(0, 2000)), label: "source <{typed}>" }
  other = Person { ..partner([open]), name: "other <{typed}>" }
  known = Case { ..applicant([monthly(between(5, 5))]), id: "id <{typed}>", name: "name <{typed}>" }
  results = [screened(known), screened(Case { ..known, income: [open], people: [other] })]
  summary(results, office, compare: true) + working(results[1], office)
}

// A table's padding depends on how wide its cells are.
fn without_spaces(text: Str) -> Text { text.replace(" ", "") }

test "every character reads the same wherever it's printed, and only the direction marks vanish" {
  plane = each(0..=16)
  var typed = "", shown = ""
  for code in plane * 0x10000..(plane + 1) * 0x10000 {
    c = Char.of(u32(code)) else continue
    typed.push_char(c)
    if c is '\u{200e}' | '\u{200f}' | '\u{61c}' { continue }

    shown.push_char(if c.is_unsafe_to_print() { '\u{fffd}' } else { c })
  }

  expect without_spaces(all_printed(typed))
    == without_spaces(all_printed("HERE").replace("HERE", shown))
}
