# Reviews

## 2027-01-07, at 484a08b
No wrong verdict, figure or threshold was found. There's one small bug, in wording. The examples use
samples/limits.csv.

### What was tried
- 24,000 random applicants, with a ceiling, caps, both and neither, against a separate model that
  tries every possible household. Every row, tally and largest difference of `--compare` agreed, and
  so did all 19,185 questions.
- A cent either side of a limit and a ceiling, 181 and 182 nights, and the largest amount.
- Odd numbers, repeated keys, nulls, control characters, other encodings, deep nesting, and files
  that were empty, cut short, doubled, linked or piped. A full disk and a closed output both exit 3.
- 500,000 applicants (20 s, with `--explain`), 1,095 unknown payments (1 s), and 200 uncertain
  members (0.2 s).

### Bug
**`--explain` says that the old screener counted an opposing party whom it left out.** Run this with
`--explain 1`:

    [{"id": "1", "name": "Ann", "deductions": [],
      "income": [{"source": "w", "amount": 1000, "per": "month"}],
      "people": [{"name": "Rex", "relationship": "partner", "opposing_party": true, "nights": 0,
                  "income": [{"source": "s", "amount": 5000, "per": "month"}]}]}]

It prints:

      Old: eligible
        figures withheld, since it doesn't leave out the opposing party

NOTES.md allows withholding the figures, but the reason must be true, and here it isn't. README.md
says that the old screener leaves out someone whose nights are 0, and `--compare` shows its income
for Ann as $1,000.00. A supervisor would take the old verdict to include Rex's income, in any such
case where the opposing party lives elsewhere.

### For the owner to decide
Each of these was seen, and could hurt a user. The first three aren't settled in NOTES.md.
1. **A repeated option silently replaces the first.** With $2,400 a month and $900 of medical costs,
   a file that caps those at $200 gives ineligible. Add a second `--caps`, whose file lists only work
   expenses, and the applicant is eligible. Should that be refused?
2. **A threshold for an unknown total can mislead by less than a cent.** Ann earns $400 a week, and
   her partner's income is unknown. The report says "ineligible if at least $496.67 a month". Enter
   $5,960 a year, and `--explain` shows that as $496.67, and Ann as eligible. Entered as $496.67 a
   month, she's ineligible.
3. **`--compare` can say "Largest difference: none." while it hides a large one.** That happens in
   the bug's example if Rex stays 365 nights. It's the open question in NOTES.md.
4. **The opposing party's income counts if they're listed again under another spelling.** Besides
   "R. Vale" and a Cyrillic letter, that includes "José" and "Jose", "O'Dea" and "ODea", and "Rex
   Vale" and "Vale, Rex". Each made an applicant with $1,000 a month ineligible, with no warning. The
   other way round, a child with the applicant's own name stops the whole run.
5. **Ids that look alike are both accepted.** "1" and "1 " print the same, with different verdicts.
   An id that's only a blank braille cell (U+2800) is accepted too, and prints as a space.
6. **How irregular pay is split can change a verdict.** Eight payments of $380.77 in eight weeks are
   eligible, and one of $3,046.16 isn't.
7. **An opposing spouse lowers the limit, even with no income.** An applicant with $2,000 a month
   goes from eligible to ineligible.
8. **A ceiling below the limit passes until a case is large enough to need it.** A file with $100 for
   size 2 is accepted for people who live alone, so the same file can stop a later run.
