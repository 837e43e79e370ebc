# Reviews

## 2027-01-07, second review, at 1518701
No new bug was found. The code is the same as in the review below, whose bug is still there. This
one looked where that didn't. The examples use samples/limits.csv.

### What was tried
- Doing as the report says. For 6,000 random applicants, with a ceiling, caps, both and neither, each
  threshold was typed back into the entry that its question names, and so was an answer far beyond
  it. All 39,822 gave the promised verdict.
- Shuffling those applicants, their people and their entries, and splitting the file in two. No
  verdict changed.
- The release build: moved, linked, on the PATH, with no environment, with other Python modules of the
  same names nearby, and 16 runs at once. Each printed the sample report. Without its `.foreign`
  folder it exits 2, and if its Python process is killed it exits 101 and prints no report.
- 21 odd caps files, files given to the wrong option, ids that look like options, no applicants,
  names in other scripts, and odd ways to write an opposing party's nights. No message about a
  mistake in their income quoted it.
- 200 uncertain members whose incomes are unknown too (0.1 s), and 2,000 ranged payments with 2,000
  ranged costs under caps (0.9 s).

### For the owner to decide
Each of these was seen, and none breaks a rule that's written down. The first two can turn someone
away with no warning.
1. **A limits file that's mistyped or cut short is accepted, even if a larger household gets a lower
   limit.** With `2,223` for `2,2230`, a parent and child on $1,000 a month are ineligible, while one
   person on the same is eligible. If the file loses its last two bytes, `additional,580` becomes
   `additional,58`, and five people on $3,800 go from eligible to ineligible. Should a limit that
   falls as the size grows be refused? That would catch the first, but not the second.
2. **An income that's entered twice counts twice.** Two identical entries, "job" at $900 every two
   weeks, show as $3,900.00, and the report doesn't say that they're alike. They could be two real
   jobs, but a repeated person or id is refused.
3. **The largest difference can be for a household that may not exist.** Ann has $1,000 a month, and
   her partner has $5,000 and stays 0 to 365 nights. `--compare` ends "Largest difference: 1 Ann,
   -$5,000.00.", though if the partner is a member the old figure was exactly right. The ticket does
   ask for the table's largest.
4. **A field that's refused isn't named.** A `"phone"` on an applicant stops the run with
   `"[0].*": isn't allowed here`. Weekly pay that also has `"weeks": 8` gets
   `"[0].income[0].*": isn't allowed here`, though README.md lists each of its four fields.
5. **`--explain` can seem not to add up, at the cent that decides.** With $400 a week and medical
   costs of $999.97 a year, it shows $1,733.34 and $83.34, which leave just the limit, and then
   "$1,650.01 against $1,650.00". Ineligible is right, since each figure is rounded up by itself.
6. **Two questions can have the same name.** An unknown monthly source called "tips, payment 1",
   beside irregular "tips" whose first payment is unknown, gives two questions about "Ann's tips,
   payment 1", with different thresholds. A source typed as "job (entry 1 of 2)" can clash too.
7. **A direction mark in a name is printed as U+FFFD, except in the table.** Hebrew and Arabic names
   that are pasted in can hold one (U+200F). The questions, the largest difference and `--explain`
   then show the name with a stray symbol.

## 2027-01-07, at 484a08b
No wrong verdict, figure or threshold was found. There's one small bug, in wording. The examples use
samples/limits.csv.

### What was tried
- 24,000 random applicants, with a ceiling, caps, both and neither, against a separate model that
  tries every possible household. Every row, tally and largest difference of `--compare` agreed, and
  so did all 19,185 questions.
- A cent either side of a limit and a ceiling, 181 and 182 nights, and the largest amount.
- Odd numbers, repeated keys, nulls, control characters, other encodings, deep nesting, and files
  that were empty, cut short, doubled, linked or piped. A full disk and a closed output both exit 3.
- 500,000 applicants (20 s, with `--explain`), 1,095 unknown payments (1 s), and 200 uncertain
  members (0.2 s).

### Bug
**`--explain` says that the old screener counted an opposing party whom it left out.** Run this with
`--explain 1`:

    [{"id": "1", "name": "Ann", "deductions": [],
      "income": [{"source": "w", "amount": 1000, "per": "month"}],
      "people": [{"name": "Rex", "relationship": "partner", "opposing_party": true, "nights": 0,
                  "income": [{"source": "s", "amount": 5000, "per": "month"}]}]}]

It prints:

      Old: eligible
        figures withheld, since it doesn't leave out the opposing party

NOTES.md allows withholding the figures, but the reason must be true, and here it isn't. README.md
says that the old screener leaves out someone whose nights are 0, and `--compare` shows its income
for Ann as $1,000.00. A supervisor would take the old verdict to include Rex's income, in any such
case where the opposing party lives elsewhere.

### For the owner to decide
Each of these was seen, and could hurt a user. The first three aren't settled in NOTES.md.
1. **A repeated option silently replaces the first.** With $2,400 a month and $900 of medical costs,
   a file that caps those at $200 gives ineligible. Add a second `--caps`, whose file lists only work
   expenses, and the applicant is eligible. Should that be refused?
2. **A threshold for an unknown total can mislead by less than a cent.** Ann earns $400 a week, and
   her partner's income is unknown. The report says "ineligible if at least $496.67 a month". Enter
   $5,960 a year, and `--explain` shows that as $496.67, and Ann as eligible. Entered as $496.67 a
   month, she's ineligible.
3. **`--compare` can say "Largest difference: none." while it hides a large one.** That happens in
   the bug's example if Rex stays 365 nights. It's the open question in NOTES.md.
4. **The opposing party's income counts if they're listed again under another spelling.** Besides
   "R. Vale" and a Cyrillic letter, that includes "José" and "Jose", "O'Dea" and "ODea", and "Rex
   Vale" and "Vale, Rex". Each made an applicant with $1,000 a month ineligible, with no warning. The
   other way round, a child with the applicant's own name stops the whole run.
5. **Ids that look alike are both accepted.** "1" and "1 " print the same, with different verdicts.
   An id that's only a blank braille cell (U+2800) is accepted too, and prints as a space.
6. **How irregular pay is split can change a verdict.** Eight payments of $380.77 in eight weeks are
   eligible, and one of $3,046.16 isn't.
7. **An opposing spouse lowers the limit, even with no income.** An applicant with $2,000 a month
   goes from eligible to ineligible.
8. **A ceiling below the limit passes until a case is large enough to need it.** A file with $100 for
   size 2 is accepted for people who live alone, so the same file can stop a later run.
