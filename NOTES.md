# Notes

## Open questions
None.

## Rules that must always hold
Each holds with `--ceiling`, with `--caps`, with both and with neither, and with `--compare` too.

1. Income that nobody has told us is never taken as zero: I'm not called eligible while the income
   of someone who may be in my household is missing.
2. I'm called ineligible only if even my lowest countable income is over the limit, whoever turns
   out to be in my household.
3. I'm called eligible only if I'm within the limit however the open facts turn out, once irregular
   pay is rounded.
4. The income of the person I'm up against never counts as mine, and nothing that's printed depends
   on it but the old verdict, with its star and the tally.
5. I'm left undecided only if the open facts could really go either way.
6. If the report says that an answer would settle my case, it does. If one answer would settle it,
   the report says so.
7. The limit and the old verdict are the ones that the office's old screener gives.
8. I'm never called eligible if my household's gross income could be over its ceiling, once
   irregular pay is rounded, or if I might be within the limit only by deducting more than a cap
   allows.
9. Adding a ceiling or a cap never improves my verdict, where eligible is better than undecided, and
   undecided than ineligible.
10. `--compare` changes none of my verdicts, figures or questions.
11. A difference that's shown is exactly my row's printed Monthly income less its printed Old income.
12. Nobody is screened against a table that falls as the household grows, and no file that I name is
    ignored.
13. `--explain` shows the old figures just when `--compare` shows the old income, and neither ever
    shows a figure that holds an opposing party's income.
14. My name reads the same everywhere that it's printed.

## Other rules
The owner has settled these eight:
- The old verdict doesn't leave out the opposing party. The old screener runs unchanged, so that the
  comparison shows whom it turned away. The report prints its verdict, but never a figure that holds
  an opposing party's income. Where it counted one, `--compare` shows `-`.
- An opposing party doesn't count toward the household's size. That lowers the limit, so a person
  whose opposing spouse earns nothing can go from eligible to ineligible.
- 182 nights a year make someone a member, so a child in an even custody split counts in both homes.
  A member counts whole, with all of their income.
- Child support paid, dependent care, medical costs and work expenses are deducted, in full unless a
  ceiling or a cap limits them.
- Irregular pay is averaged over the weeks that the caseworker looked at.
- When the household's size is uncertain, each size is held to its own limit and its own ceiling. An
  applicant is ineligible if the lowest income at every size is over that size's limit, even where
  the smaller household's income would fit under the larger one's limit.
- People have no ids, and are known only by name. If "Rex Vale" is the opposing party and is listed
  again, unmarked, as "R. Vale", that's taken as another person, whose income counts. So is a name
  with a look-alike letter from another alphabet.
- Irregular pay is rounded payment by payment: each one's yearly share is rounded down to a cent.
  That never turns anyone away, but can let in someone who's over a limit or a ceiling by less than
  a cent a year for each payment. Against $1,650 a month, eight payments of $380.77 in eight weeks
  are eligible, and the same money as one payment, or as weekly pay, isn't.

And these came with the code:
- A mistake anywhere in any file stops the run, and nobody is screened. The message gives its place,
  counting JSON items from 0.
- A ceiling below the limit is looked for at each size from 1 to one more than the longest list of
  people, counting those who can't be members. The message names the smallest such size, and no
  line.
- A table that falls is named by its first size that's below the one before, and the limits before
  the ceiling. Any other mistake in a file is named ahead of it, as a ceiling below its limit is.
- `--compare` may be given twice, which is the same as once.
- With `--caps`, unknown deductions become four amounts even if the file has no rows.
- A cap applies to a year's total, so a yearly cost is spread over all twelve months' caps.
- A field with an unknown name is refused, and so is an `opposing_party` that isn't true or false,
  even `null`. The message names the object's first unknown field, up to 100 bytes of it, and never
  its value.
- An income with `amount` or `per` beside `weeks` or `payments` is refused as mixing regular and
  irregular pay, even if they're `null`, and ahead of any unknown field in it.
- An id, a name or a source needs at least one character that shows.
- The direction marks U+200E, U+200F and U+061C are left out of the report and of `--explain`. An id
  that holds one is still matched as typed, so `--explain` needs the mark too. Other control
  characters print as U+FFFD.
- Ids are unique, exactly as typed. So are the names within a case, ignoring capitals, characters
  that don't show and the style of a letter, and taking any run of spaces and signs as one space.
  Otherwise the opposing party could be listed twice and counted once. Accents count, except those
  that come and go with capitals: the dot of a Turkish i, and the Greek acute.
- Amounts are whole cents, not negative, with no quotes or exponent, and at most 100 characters
  long. Nights are 0 to 366. Irregular income needs at least one payment.
- Deductions belong to the household as a whole, and can't take its income below zero. While they're
  unknown, an applicant is ineligible only if a ceiling or the caps leave no amount that could help.
- Money that the applicant receives from the opposing party, such as support, is the applicant's own
  income if it's listed there.
- Nothing but irregular pay is rounded for a verdict. Monthly figures are printed rounded up, so one
  looks over the limit just when it is.
- Deductions of one kind, and one person's incomes whose sources match as names do, are numbered in
  the file's order, as in `medical costs (entry 2 of 2)`. A threshold is for that entry alone.
- Nothing is asked about someone who can't be in the household, or about a deduction once the lowest
  amounts of its kind reach the cap. Every other open fact is listed, even if it can't help.
- The old figures are withheld whenever the old screener counts an opposing party, even one with no
  income, since showing them only then would give that away.
- A range whose ends round to the same cent is printed as a range, and has no difference.
- Undecided counts as a changed outcome, since the old screener always decides.
- The old screener takes a range of dollars as its middle, or its only end, and leaves out only a
  person whose nights are the plain number 0. It keeps monthly pay as it is, divides yearly pay by
  12, and deducts nothing.
