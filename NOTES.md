# Notes

## Open questions
SPEC.md gives no policy, so these were decided here. An office should confirm each one.

1. **Should the old verdict leave out the opposing party too?** It doesn't. The old screener has no
   such idea, and it runs unchanged so that the comparison shows whom it turned away. The report
   prints its verdict, but never a figure that holds an opposing party's income.
2. **Does an opposing party count toward the household's size?** No. That lowers the limit, so a
   person whose opposing spouse earns nothing can go from eligible to ineligible.
3. **How many nights make someone a member?** 182 a year, so that a child in an even custody split
   counts in both homes. A member counts whole, with all of their income.
4. **Which costs are deducted?** Child support paid, dependent care, medical costs and work
   expenses, in full.
5. **Is irregular pay averaged?** Yes, over the weeks that the caseworker looked at.
6. **Which is "the limit" when the household's size is uncertain?** Each size's own. An applicant is
   ineligible if the lowest income at every size is over that size's limit, even where the smaller
   household's income would fit under the larger one's limit.
7. **Should people have ids?** They're known only by name. If "Rex Vale" is the opposing party and is
   listed again, unmarked, as "R. Vale", that's taken as another person, whose income counts. So is
   a name with a look-alike letter from another alphabet.
8. **Should irregular pay be rounded payment by payment?** It is: each one's yearly share is rounded
   down to a cent. That never turns anyone away, but can let in someone who's over by less than a cent
   a year for each payment. Against $1,650 a month, eight payments of $380.77 in eight weeks are
   eligible, and the same money as one payment, or as weekly pay, isn't. Exact fractions would make
   all three ineligible.

## Rules that must always hold
1. Income that nobody has told us is never taken as zero: I'm not called eligible while the income
   of someone who may be in my household is missing.
2. I'm called ineligible only if even my lowest countable income is over the limit, whoever turns
   out to be in my household.
3. I'm called eligible only if I'm within the limit however the open facts turn out, once irregular
   pay is rounded.
4. The income of the person I'm up against never counts as mine, and nothing that's printed depends
   on it but the old verdict, with its star and the tally.
5. I'm left undecided only if the open facts could really go either way.
6. If the report says that an answer would settle my case, it does. If one answer would settle it,
   the report says so.
7. The limit and the old verdict are the ones that the office's old screener gives.

## Other rules
- A mistake anywhere in either file stops the run, and nobody is screened. The message gives its
  place, counting JSON items from 0.
- A field with an unknown name is refused, and so is an `opposing_party` that isn't true or false.
- An id, a name or a source needs at least one character that shows.
- Ids are unique, exactly as typed. So are the names within a case, ignoring capitals, characters
  that don't show and the style of a letter, and taking any run of spaces and signs as one space.
  Otherwise the opposing party could be listed twice and counted once. Accents count, except those
  that come and go with capitals: the dot of a Turkish i, and the Greek acute.
- Amounts are whole cents, not negative, with no quotes or exponent, and at most 100 characters
  long. Nights are 0 to 366. Irregular income needs at least one payment.
- Deductions belong to the household as a whole, and can't take its income below zero. While they're
  unknown, nobody is ineligible.
- Money that the applicant receives from the opposing party, such as support, is the applicant's own
  income if it's listed there.
- Nothing but irregular pay is rounded for a verdict. Monthly figures are printed rounded up, so one
  looks over the limit just when it is.
- Deductions of one kind, and one person's incomes whose sources match as names do, are numbered in
  the file's order, as in `medical costs (entry 2 of 2)`. A threshold is for that entry alone.
- Nothing is asked about someone who can't be in the household.
- Undecided counts as a changed outcome, since the old screener always decides.
- The old screener takes a range of dollars as its middle, or its only end, and leaves out only a
  person whose nights are the plain number 0. It keeps monthly pay as it is, divides yearly pay by
  12, and deducts nothing.
