# Notes

## Rules that must always hold
These are in an applicant's words, and hold with any of the options.

**The verdict**
1. Income that nobody has told us is never taken as zero: I'm not called eligible while the income
   of someone who may be in my household is missing.
2. I'm called eligible only if I'm within the limit however the open facts turn out, once irregular
   pay is rounded. I'm called ineligible only if even my lowest countable income is over the limit,
   whoever turns out to be in my household. I'm left undecided only if it could really go either way.
3. If the report says that an answer would settle my case, it does. If one answer would settle it,
   the report says so.

**The opposing party**

4. The income of the person I'm up against never counts as mine, and nothing that's printed depends
   on it but the old verdict, with its star and the tally. So `--explain` and `--compare` both
   withhold the old figures just when the old screener counts an opposing party. That includes one
   with no income, since showing the figures only then would give that away.

**The office's tables**

5. I'm never called eligible if my household's gross income could be over its ceiling, once
   irregular pay is rounded, or if I might be within the limit only by deducting more than a cap
   allows.
6. Adding a ceiling or a cap never improves my verdict, where eligible is better than undecided, and
   undecided than ineligible.
7. Nobody is screened against a table that falls as the household grows, and no file that I name is
   ignored.

**The report**

8. The limit and the old verdict are the ones that the office's old screener gives. It runs
   unchanged, so that the report shows whom it turned away.
9. `--compare` changes none of my verdicts, figures or questions, and a difference that it shows is
   exactly my row's printed Monthly income less its printed Old income.
10. My name reads the same everywhere that it's printed.

## Other rules
These are the ones that neither SPEC.md nor README.md gives.

### The household and its income
- Leaving the opposing party out of the household lowers the limit, so a person whose opposing spouse
  earns nothing can go from eligible to ineligible.
- Money that the applicant receives from the opposing party, such as support, is the applicant's own
  income if it's listed there.
- An applicant whose household's size is uncertain is ineligible if the lowest income at every size
  is over that size's limit, even where the smaller household's income would fit under the larger
  one's limit.

### Deductions
- Deductions belong to the household as a whole, and can't take its income below zero. While they're
  unknown, an applicant is ineligible only if a ceiling or the caps leave no amount that could help.
- A cap applies to a year's total, so a yearly cost is spread over all twelve months' caps.
- With `--caps`, unknown deductions become four amounts even if the file has no rows.

### Rounding
- Only irregular pay is rounded for a verdict, payment by payment: each one's yearly share is rounded
  down to a cent. That never turns anyone away, but can let in someone who's over a limit or a
  ceiling by less than a cent a year for each payment. Against $1,650 a month, eight payments of
  $380.77 in eight weeks are eligible, and the same money as one payment, or as weekly pay, isn't.
- Monthly figures are printed rounded up, so one looks over the limit just when it is.
- A range whose ends round to the same cent is printed as a range, and has no difference.

### Names and ids
- An id, a name or a source needs at least one character that shows.
- Ids are unique, and are matched exactly as typed, even by `--explain`.
- The names within a case are unique, ignoring capitals, characters that don't show and the style of
  a letter, and taking any run of spaces and signs as one space. Otherwise the opposing party could
  be listed twice and counted once. Accents count, except those that come and go with capitals: the
  dot of a Turkish i, and the Greek acute. A look-alike letter from another alphabet makes another
  name.
- The direction marks U+200E, U+200F and U+061C are left out of the report and of `--explain`. Other
  control characters print as U+FFFD.
- Deductions of one kind, and one person's incomes whose sources match as names do, are numbered in
  the file's order, as in `medical costs (entry 2 of 2)`. A threshold is for that entry alone.

### The report
- Undecided counts as a changed outcome, since the old screener always decides.
- Nothing is asked about someone who can't be in the household. Every other open fact is listed, even
  if it can't help, except a cost whose kind has reached its cap.

### Mistakes in the files
- A mistake anywhere in any file stops the run, and nobody is screened. The message gives its place,
  counting JSON items from 0.
- Only one mistake is named, and they're looked for in this order: a file that can't be read, the
  applicants, the form of the limits, the form of the ceiling, a ceiling below its limit, the caps, a
  fall in the limits, and a fall in the ceiling.
- A ceiling below the limit is looked for at each size from 1 to one more than the longest list of
  people, counting those who can't be members. The message names the smallest such size, and no line.
- A table that falls is named by its first size that's below the one before.
- A field with an unknown name is refused, and so is an `opposing_party` that isn't true or false,
  even `null`. The message names the object's first unknown field, up to 100 bytes of it, and never
  its value.
- An income with `amount` or `per` beside `weeks` or `payments` is refused as mixing regular and
  irregular pay, even if they're `null`, and ahead of any unknown field in it.
- Amounts are whole cents, not negative, with no quotes or exponent, and at most 100 characters
  long. Nights are 0 to 366. Irregular income needs at least one payment.

### The old screener
- It takes a range of dollars as its middle, or its only end. It keeps monthly pay as it is, divides
  yearly pay by 12, and deducts nothing.
