# Legal aid income screening

`screen` compares each applicant's household income with an office's limits, and reports
**eligible**, **ineligible** or **undecided** beside the verdict of the office's older screener. For
an undecided case, it says which missing fact would settle it.

The older screener is a Python module, legacy/screener.py. It treats a month as four weeks and a
blank as zero, and counts everyone who stays in the home. The command still calls it, for the limits
and for the old verdict, and works out the household and its income itself.

## Running it
Building needs Python 3.11 or later and a C compiler. All that's in samples/ is invented.

    stet release -o out/screen
    out/screen samples/limits.csv samples/applicants.json
    out/screen samples/limits.csv samples/applicants.json --explain A7
    out/screen samples/limits.csv samples/applicants.json --compare
    out/screen samples/limits.csv samples/applicants.json --ceiling samples/ceiling.csv --caps samples/caps.csv

The first run prints [samples/report.txt](samples/report.txt), of which this is a part. A star marks
a changed outcome. `--explain` shows how one applicant's figures were reached.

    ID   Name         Old         New           Size          Monthly income      Limit
    A2   Ben Marsh    eligible    ineligible *     1               $1,733.34  $1,650.00
    A3   Cora Vale    ineligible  eligible *       2               $1,950.00  $2,230.00
    A4   Dev Rowan    eligible    undecided *      2       $1,500.00 or more  $2,230.00

    A4 Dev Rowan is undecided.
      Settles it: Sam Rowan's total income
        eligible if at most $730.00 a month
        ineligible if at least $730.01 a month

A fact *settles it* if every answer decides the case, *may settle it* if only the answers shown do,
and is otherwise *not enough alone*. The exit code is 0 whatever the verdicts are, 1 for a mistake in
a file or an unknown id, 2 for a wrong option or a file that can't be read, and 3 if output was lost.
A closed pipe ends it quietly with 141. It's wrong to give `--ceiling`, `--caps` or `--explain`
twice, even with the same value. A second `--compare` is the same as one.

## The files
**Limits** are a CSV of monthly dollars, as in [samples/limits.csv](samples/limits.csv): a row for
each household size from 1, and then one for each `additional` person. A size's amount may equal
the one before, but it's a mistake for it to be lower, even if no household is that large. The
`additional` row isn't compared. **A wrong amount that doesn't make the table fall can't be caught,**
such as `1,165` for `1,1650`, or `additional,58` for `additional,580`.

**Applicants** are a JSON list, as in [samples/applicants.json](samples/applicants.json).

| Object | Fields |
|-|-|
| applicant | `id`, `name`, `people` (everyone else), `income`, `deductions` |
| person | `name`, `relationship` (`partner`, `child`, `dependent` or `other`), `nights` a year in the applicant's home, `income`, and `"opposing_party": true` if they are |
| regular income | `source`, gross `amount`, `per` (`week`, `two_weeks`, `half_month`, `month` or `year`) |
| irregular income | `source`, `weeks` that were looked at, and all the `payments` in those weeks |
| deduction | `kind` (`child_support`, `dependent_care`, `medical` or `work_expenses`), `amount`, `per` |

An amount, a payment or `nights` is a number, or a range such as `{"low": 300, "high": 450}`, which
may lack either end. **Left out or `null`, it's unknown.** So is a whole `income` or `deductions`:
write `[]` to say that there's none.

## Limiting deductions
Two options limit what's deducted. They work alone, together and with `--explain`, and the old
screener ignores both.

**`--ceiling FILE`** gives a monthly ceiling for each household size, in the same form as the limits.
If gross income, before deductions, is over the ceiling, nothing is deducted. Equal to it is within
it. A ceiling below the limit is a mistake, and so is one below the ceiling of the size before. This
is [samples/ceiling.csv](samples/ceiling.csv):

    household_size,monthly_limit
    1,2640
    2,3568
    3,4496
    4,5424
    additional,928

**`--caps FILE`** gives the most that's deducted a month for all of a case's costs of one kind. A cap
of 0 disallows the kind, and a kind that isn't listed has no cap. An unknown or repeated kind is a
mistake. This is [samples/caps.csv](samples/caps.csv):

    kind,monthly_cap
    dependent_care,400.00
    medical,200.00
    work_expenses,0.00

With caps, unknown deductions become an unknown monthly amount of each kind. A threshold is what the
person earns or pays, before any cap, and nothing is asked about a kind whose lowest amounts already
reach its cap.

With both samples, the command prints [samples/limited_report.txt](samples/limited_report.txt). The
ceiling adds the columns `Gross income` and `Ceiling`, and `--explain A7` has these lines:

      Deductions
        dependent care: $346.67 to $476.67
        dependent care after its cap of $400.00: $346.67 to $400.00
      New: eligible
        household of 2, $2,100.00 to $2,153.34 against $2,230.00; gross $2,500.00 against a ceiling of $3,568.00

## Comparing incomes
**`--compare`** shows how far each income moved from the old screener's. It works with `--ceiling`
and `--caps`, and changes nothing of `--explain`. This is a part of
[samples/compared_report.txt](samples/compared_report.txt):

    ID   Name         Old         New           Size          Monthly income      Limit  Old income  Difference
    A2   Ben Marsh    eligible    ineligible *     1               $1,733.34  $1,650.00   $1,600.00    +$133.34
    A3   Cora Vale    ineligible  eligible *       2               $1,950.00  $2,230.00           -           -
    A4   Dev Rowan    eligible    undecided *      2       $1,500.00 or more  $2,230.00   $1,500.00           -
    A9   Ines Lark    ineligible  eligible *       1               $1,100.00  $1,650.00   $3,900.00  -$2,800.00

    * Changed for 8 of 10: 3 to eligible, 1 to ineligible, 4 to undecided.
    Largest difference: A9 Ines Lark, -$2,800.00.

`Difference` is the row's `Monthly income` less its `Old income`, both as printed. It's `-` unless
the monthly income is one amount. The last line names the largest difference, up or down, and the
first in a tie. It says `none` if no difference is shown but `$0.00`.

**Both columns are `-` if the old screener counted an opposing party,** as it did for Cora Vale,
since its figure could give their income away. It counts them unless their `nights` is the plain
number 0. Such a row is never named as the largest. `--explain` withholds the old figures in just
the same cases.

## The rules
- The household is the applicant, and each partner, child or dependent who stays 182 nights a year
  or more, unless they're the opposing party. So a child in an even custody split counts in both
  homes. A member counts whole, with all of their income.
- Countable income is the household's income less its deductions, which count in full unless a
  ceiling or a cap limits them. Income equal to the limit is eligible.
- A year has 52 weeks and 12 months, and irregular pay is averaged over the weeks that the caseworker
  looked at.
- **An income that's entered twice counts twice,** with no warning, since it could be two real jobs.
- **People are known only by name.** If "Rex Vale" is the opposing party and is listed again,
  unmarked, as "R. Vale", that's taken as another person, whose income counts.
- If it's unclear who is in the household, each size that it could be is compared with its own limit
  and ceiling, on a row of its own. A verdict needs all the rows to agree.

[NOTES.md](NOTES.md) has the rest of the rules.

## What's proved, and what's tested
The proofs hold for any limits, with any ceiling and caps or none, and for runs that finish: none
rules out a crash. Their terms are in src/form.stet, src/truth.stet, src/promises.stet and
src/limiting.stet, or beside the claims.

**Reading the applicants**, for a file that's accepted and is nested at most 100 deep:
- Someone's income, or the deductions, are taken as missing just when the file leaves out the list,
  an amount, a payment or a range's `high`. Nothing bounds how large a missing amount may be.
- Every deduction that's read from a list has a kind.
- Everyone in `people` is kept, and is the opposing party just when the file marks them so.
- No two names in a case match. Which spellings match is only tested.

**The tables:** nobody is screened until the limits, and any ceiling, have passed the check for a
fall. That the check finds every fall is only tested, on tables that are drawn in any order.

The rest is proved of each case as it was read, with each irregular payment's yearly share rounded
down to a cent. An unknown total of income or deductions is taken to be whole cents a month, so an
answer by the week or the year can fall between two thresholds that are a cent apart.

**The verdict:**
- It's eligible just when the applicant is within the limit however the open facts turn out, and
  ineligible just when they're over it however those turn out. So it's undecided only if it could go
  either way.
- Nobody is called eligible while an income is missing for them or a possible member.
- One of an applicant's rows has the true household size, and ranges that hold the true gross and
  countable incomes. Both ends of every range could happen.
- Rounding a monthly figure up to a cent never moves it across a limit or a ceiling.
- Nobody is called eligible whose gross income could be over their ceiling, or who might be within the
  limit only by deducting more than a cap allows.
- The ceilings are refused as too low just when one is below its limit, among the sizes that are
  looked up. Those go only as far as the largest case in the file, counting everyone who's listed.
- Adding a ceiling or a cap, or lowering one, never improves a verdict, even where the deductions are
  unknown.

**The questions**, before they're put in words:
- An undecided case has at least one, and one for every open fact that could count. None is about
  the opposing party, or anyone else who can't be a member. Nor is any about a cost whose kind has
  reached its cap, and no answer about such a cost would decide the case.
- If the true answer is among those named, the verdict named is the true one. Every answer that
  would decide the case is named, up to the largest amount that a file can hold.
- A question that "settles it" gives a verdict for every possible answer.
- If every answer to some fact would decide an undecided case, its question is marked "settles it",
  and a question with that mark comes first.

**The opposing party's income:**
- It changes no new verdict, figure, question or threshold, in the report or in `--explain`.
- It can change the *old* verdict, and so the star and the tally. That's one of the faults that the
  comparison shows.
- The old screener's figures are withheld from the code that words `--explain` and `--compare` just
  when an opposing party may stay a night, or the old screener says that it counted one. That the
  figures otherwise hold none of their income, and that both views then show them, is only tested.

**`--compare`:**
- It changes no verdict, figure or question, before they're put in words. Those follow from the case
  and the office's tables alone.
- A row has a difference just when it has an old income and its monthly income is one amount. The old
  income and the difference then add up to exactly the monthly income that's printed.
- No difference is larger than the one that's picked as the largest, and no earlier applicant's is as
  large. None is picked only if there's none but zero.

These are only tested:
- The rest of reading: that each income, payment and deduction in the file is kept exactly once, that
  the amounts, periods, kinds, nights and relationships are the file's, which files are refused, and
  what the messages say.
- The Python module and its lookup, and that each applicant is paired with their own old result. The
  number and range of its answers are checked on every run.
- Reading the ceiling and the caps, that the options' files are the ones that are applied, and that
  a repeated option is refused.
- Putting the results in words, including which figure is printed where, how dollars and their signs
  are written, the numbering of entries that share a name, and that a name reads the same
  everywhere.

For most of those, the tests invent offices and applicants (src/invented.tests), run the whole command
with the real Python module, and compare every line of the report and of `--explain` with one that's
worked out separately (src/by_hand.tests). They also change the opposing parties' incomes in the
file, and expect the same output. Each runs with a ceiling, caps, both and neither, and with and
without `--compare`.
