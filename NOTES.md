# Notes

## Open questions
SPEC.md gives no policy, so these were decided here. An office should confirm each one.

1. **Should the old verdict leave out the opposing party too?** It doesn't. The old screener has no
   such idea, and it runs unchanged so that the comparison shows whom it turned away. The report
   prints its verdict, but never a figure that holds an opposing party's income.
2. **Does an opposing party count toward the household's size?** No. That lowers the limit, so a
   person whose opposing spouse earns nothing can go from eligible to ineligible.
3. **How many nights make someone a member?** 182 a year, so that a child in an even custody split
   counts in both homes. A member counts whole, with all of their income.
4. **Which costs are deducted?** Child support paid, dependent care, medical costs and work
   expenses, in full.
5. **Is irregular pay averaged?** Yes, over the weeks that the caseworker looked at.

## Rules that must always hold
1. Income that nobody has told us is never taken as zero: I'm not called eligible while the income
   of someone who may be in my household is missing.
2. I'm called ineligible only if even my lowest countable income is over the limit, whoever turns
   out to be in my household.
3. I'm called eligible only if I'm within the limit however the open facts turn out.
4. The income of the person I'm up against never counts as mine.
5. I'm left undecided only if the open facts could really go either way.
6. If the report says that an answer would settle my case, it does.
7. The limit and the old verdict are the ones that the office's old screener gives.
