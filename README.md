# Legal aid income screening

`screen` tells a legal aid caseworker whether each applicant's household income is within the
office's limits. It reports **eligible**, **ineligible** or **undecided** beside the verdict of the
office's older screener, so that the office can see whose outcome changes. For an undecided case, it
says which missing fact would settle it.

The older screener is a Python module, legacy/screener.py. It treats a month as four weeks and a
blank as zero, and counts everyone who stays in the home. The command still calls it, for the limits
and for the old verdict, and works out the household and its income itself.

## An example
Building the program needs Stet, Python 3.11 or later and a C compiler.

    stet release -o out/screen

It reads two files. The office's monthly limits are in [samples/limits.csv](samples/limits.csv):

    household_size,monthly_limit
    1,1650
    2,2230
    3,2810
    4,3390
    additional,580

Two applicants are in [samples/example.json](samples/example.json). Like everyone in samples/, they
are invented. Nobody has told the caseworker what Sam Rowan earns.

    [
      {"id": "1", "name": "Ben Marsh", "people": [], "deductions": [],
       "income": [{"source": "wages", "amount": 400, "per": "week"}]},

      {"id": "2", "name": "Dev Rowan", "deductions": [],
       "income": [{"source": "wages", "amount": 1500, "per": "month"}],
       "people": [{"name": "Sam Rowan", "relationship": "partner", "nights": 365, "income": null}]}
    ]

This command screens them:

    out/screen samples/limits.csv samples/example.json

It prints exactly this:

    ID  Name       Old       New           Size     Monthly income      Limit
    1   Ben Marsh  eligible  ineligible *     1          $1,733.34  $1,650.00
    2   Dev Rowan  eligible  undecided *      2  $1,500.00 or more  $2,230.00

    * Changed for 2 of 2: 0 to eligible, 1 to ineligible, 1 to undecided.

    2 Dev Rowan is undecided.
      Settles it: Sam Rowan's total income
        eligible if at most $730.00 a month
        ineligible if at least $730.01 a month

A star marks a changed outcome. The old screener let Ben in because it took his month as four weeks,
and it let Dev in because it took Sam's missing income as zero. A fact *settles it* if every answer
decides the case, *may settle it* if only the answers shown do, and is otherwise *not enough alone*.

[samples/applicants.json](samples/applicants.json) is a larger file, whose report is
[samples/report.txt](samples/report.txt).

## Options and exit codes
| Option | What it does |
|-|-|
| `--explain ID` | It shows how one applicant's figures were reached, in place of the report. |
| `--ceiling FILE` | It deducts nothing from a gross income that's over a ceiling. |
| `--caps FILE` | It limits how much is deducted for each kind of cost. |
| `--compare` | It shows how far each income moved from the old screener's. |

It's wrong to give `--ceiling`, `--caps` or `--explain` twice, even with the same value. A second
`--compare` is the same as one.

The exit code is 0 whatever the verdicts are, 1 for a mistake in a file or an unknown id, 2 for a
wrong option or a file that can't be read, and 3 if output was lost. A closed pipe ends the program
quietly with 141.

## The rules
- The household is the applicant, and each partner, child or dependent who stays 182 nights a year
  or more, unless they're the opposing party. So a child in an even custody split counts in both
  homes. A member counts whole, with all of their income.
- Countable income is the household's income less its deductions, which count in full unless a
  ceiling or a cap limits them. Income equal to the limit is eligible.
- A year has 52 weeks and 12 months, and irregular pay is averaged over the weeks that the caseworker
  looked at.
- **An income that's entered twice counts twice,** with no warning, since it could be two real jobs.
- **People are known only by name.** If "Rex Vale" is the opposing party and is listed again,
  unmarked, as "R. Vale", that's taken as another person, whose income counts.
- If it's unclear who is in the household, each size that it could be is compared with its own limit
  and ceiling, on a row of its own. A verdict needs all the rows to agree.

[NOTES.md](NOTES.md) has the rest of the rules.

## The files
**Limits** are a CSV of monthly dollars, as in [samples/limits.csv](samples/limits.csv): a row for
each household size from 1, and then one for each `additional` person. A size's amount may equal
the one before, but it's a mistake for it to be lower, even if no household is that large. The
`additional` row isn't compared. **A wrong amount that doesn't make the table fall can't be caught,**
such as `1,165` for `1,1650`, or `additional,58` for `additional,580`.

**Applicants** are a JSON list, as in [samples/applicants.json](samples/applicants.json).

| Object | Fields |
|-|-|
| applicant | `id`, `name`, `people` (everyone else), `income`, `deductions` |
| person | `name`, `relationship` (`partner`, `child`, `dependent` or `other`), `nights` a year in the applicant's home, `income`, and `"opposing_party": true` if they are |
| regular income | `source`, gross `amount`, `per` (`week`, `two_weeks`, `half_month`, `month` or `year`) |
| irregular income | `source`, `weeks` that were looked at, and all the `payments` in those weeks |
| deduction | `kind` (`child_support`, `dependent_care`, `medical` or `work_expenses`), `amount`, `per` |

An amount, a payment or `nights` is a number, or a range such as `{"low": 300, "high": 450}`, which
may lack either end. **Left out or `null`, it's unknown.** So is a whole `income` or `deductions`:
write `[]` to say that there's none.

## Limiting deductions
Two options limit what's deducted. They work alone, together and with `--explain`, and the old
screener ignores both.

**`--ceiling FILE`** gives a monthly ceiling for each household size, in the same form as the limits.
If gross income, before deductions, is over the ceiling, nothing is deducted. Equal to it is within
it. A ceiling below the limit is a mistake, and so is one below the ceiling of the size before. This
is [samples/ceiling.csv](samples/ceiling.csv):

    household_size,monthly_limit
    1,2640
    2,3568
    3,4496
    4,5424
    additional,928

**`--caps FILE`** gives the most that's deducted a month for all of a case's costs of one kind. A cap
of 0 disallows the kind, and a kind that isn't listed has no cap. An unknown or repeated kind is a
mistake. This is [samples/caps.csv](samples/caps.csv):

    kind,monthly_cap
    dependent_care,400.00
    medical,200.00
    work_expenses,0.00

With caps, unknown deductions become an unknown monthly amount of each kind. A threshold is what the
person earns or pays, before any cap, and nothing is asked about a kind whose lowest amounts already
reach its cap.

With both of these files, the report on samples/applicants.json is
[samples/limited_report.txt](samples/limited_report.txt). The ceiling adds the columns
`Gross income` and `Ceiling`. Among the lines of `--explain A7` are these:

      Deductions
        dependent care: $346.67 to $476.67
        dependent care after its cap of $400.00: $346.67 to $400.00
      New: eligible
        household of 2, $2,100.00 to $2,153.34 against $2,230.00; gross $2,500.00 against a ceiling of $3,568.00

## Comparing incomes
**`--compare`** shows how far each income moved from the old screener's. It works with `--ceiling`
and `--caps`, and changes nothing of `--explain`. These are a few of the lines of
[samples/compared_report.txt](samples/compared_report.txt), which has the whole report:

    ID   Name         Old         New           Size          Monthly income      Limit  Old income  Difference
    A2   Ben Marsh    eligible    ineligible *     1               $1,733.34  $1,650.00   $1,600.00    +$133.34
    A3   Cora Vale    ineligible  eligible *       2               $1,950.00  $2,230.00           -           -
    A4   Dev Rowan    eligible    undecided *      2       $1,500.00 or more  $2,230.00   $1,500.00           -
    A9   Ines Lark    ineligible  eligible *       1               $1,100.00  $1,650.00   $3,900.00  -$2,800.00

    * Changed for 8 of 10: 3 to eligible, 1 to ineligible, 4 to undecided.
    Largest difference: A9 Ines Lark, -$2,800.00.

`Difference` is the row's `Monthly income` less its `Old income`, both as printed. It's `-` unless
the monthly income is one amount. The last line names the largest difference, up or down, and the
first in a tie. It says `none` if no difference is shown but `$0.00`.

**Both columns are `-` if the old screener counted an opposing party,** as it did for Cora Vale,
since its figure could give their income away. It counts them unless their `nights` is the plain
number 0. Such a row is never named as the largest. `--explain` withholds the old figures in just
the same cases.

## What's proved, and what's only tested
A proof covers every possible case, and a test covers only the cases that it tries. These promises
are proved, within the limits that follow them:

1. **Missing income is never taken as zero.** Nobody is called eligible while an income is missing
   for them or for someone who may be in their household.
2. **A verdict is certain.** An applicant is eligible just when they're within the limit however the
   open facts turn out, and ineligible just when they're over it however those turn out. Otherwise
   they're undecided.
3. **The opposing party's income never counts.** It changes no new verdict, figure, question or
   threshold, in the report or in `--explain`.
4. **The questions can be trusted.** An undecided case has at least one. If the true answer is among
   those named, the verdict that's named is the true one.
5. **Nobody gets past a ceiling or a cap.** Nobody is called eligible whose gross income could be over
   their ceiling, or who might be within the limit only by deducting more than a cap allows.

### Where the proofs stop
- They hold for any limits, with any ceiling and caps or none, but only for runs that finish. None
  rules out a crash.
- Most of the reading and the wording is only tested. So the promises are about each case as it was
  read, and about the results before they're put in words.
- They take each irregular payment's yearly share as rounded down to a cent.
- They take an unknown total of income or deductions to be whole cents a month. So an answer by the
  week or the year can fall between two thresholds that are a cent apart.
- The opposing party's income can change the *old* verdict, and so the star and the tally. That's one
  of the faults that the report is there to show.
- If no opposing party stays a night, the old screener's figures may be shown. That those hold none of
  their income is only tested.

### What else is proved
**Reading the applicants.** These hold for a file that's accepted and is nested at most 100 deep.
- Someone's income, or the deductions, are taken as missing just when the file leaves out the list,
  an amount, a payment or a range's `high`. Nothing bounds how large a missing amount may be.
- Every deduction that's read from a list has a kind.
- Everyone in `people` is kept, and is the opposing party just when the file marks them so.
- No two names in a case match.

**The office's tables.**
- Nobody is screened until the limits, and any ceiling, have passed the check for a fall.
- The ceilings are refused as too low just when one is below its limit, among the sizes that are
  looked up. Those go only as far as the largest case in the file, counting everyone who's listed.
- Adding a ceiling or a cap, or lowering one, never improves a verdict, even where the deductions are
  unknown.

**The figures.**
- One of an applicant's rows has the true household size, and ranges that hold the true gross and
  countable incomes. Both ends of every range could happen.
- Rounding a monthly figure up to a cent never moves it across a limit or a ceiling.
- The old figures are withheld from the code that words `--explain` and `--compare` just when an
  opposing party may stay a night, or the old screener says that it counted one.

**The questions.**
- An undecided case has one for every open fact that could count. None is about the opposing party,
  or anyone else who can't be a member.
- None is about a cost whose kind has reached its cap, and no answer about such a cost would decide
  the case.
- Every answer that would decide the case is named, up to the largest amount that a file can hold.
- A question that "settles it" gives a verdict for every possible answer. If every answer to some
  fact would decide an undecided case, its question has that mark, and such a question comes first.

**`--compare`.**
- It changes no verdict, figure or question. Those follow from the case and the office's tables alone.
- A row has a difference just when it has an old income and its monthly income is one amount. The old
  income and the difference then add up to exactly the monthly income that's printed.
- No difference is larger than the one that's picked as the largest, and no earlier applicant's is as
  large. None is picked only if there's none but zero.

### What's only tested
- The rest of reading is only tested: that each income, payment and deduction in the file is kept
  exactly once, that the amounts, periods, kinds, nights and relationships are the file's, which
  spellings of a name match, which files are refused, and what the messages say.
- So is all of the Python: the old screener and its lookup, reading the ceiling and the caps, and
  that the check for a fall finds every one. The number and range of its answers are checked on every
  run.
- So is the wiring: that each applicant is paired with their own old result, that the options' files
  are the ones that are applied, and that a repeated option is refused.
- So is the wording: which figure is printed where, how dollars and their signs are written, the
  numbering of entries that share a name, that a name reads the same everywhere, and that both views
  show the old figures when they aren't withheld.

For most of those, the tests invent offices and applicants, run the whole command with the real Python
module, and compare every line of the report and of `--explain` with one that's worked out separately.
They also change the opposing parties' incomes in the file, and expect the same output. Each runs with
a ceiling, caps, both and neither, and with and without `--compare`. The check for a fall is tried on
tables that are drawn in any order.

## The source
Everything named here is in src/. `stet prove` checks the proofs, and `stet test --scripts` runs the
tests.

**These files run.** Their claims stand beside their code.

| Files | Their job |
|-|-|
| main.stet | It reads the command line and the files, and prints. |
| intake.stet, names.stet, case.stet | They read the applicants into cases. |
| tables.stet, policy.stet | They read and check the limits, the ceiling and the caps. |
| python.stet, python.py, old_screener.py, table_rules.py | They call the old screener, and the two rules of ours that are in Python. |
| income.stet, deductions.stet, household.stet, screening.stet | They work out the household, its income and the verdict. |
| questions.stet, results.stet | They find what to ask, and gather all that the report may know. |
| report.stet, report/ | They put the results in words. |

**These only serve the proofs,** and aren't compiled. truth.stet, form.stet and promises.stet define
the terms that the claims use. limiting.stet and opposing_income.stet prove what a ceiling, a cap and
the opposing party's income must never do. extremes.stet and answers.stet hold the steps of other
proofs.

**The tests** of a module are in the .tests file beside it, and those of the whole command are in
main.tests and command/, by subject. helpers.tests has what they share, and invented.tests makes up
offices. by_hand.tests and model.tests are slow models, which are kept apart from the code that they
check.
