# Legal aid income screening

`screen` compares each applicant's household income with an office's limits, and reports
**eligible**, **ineligible** or **undecided** beside the verdict of the office's older screener. For
an undecided case, it says which missing fact would settle it.

The older screener is a Python module, legacy/screener.py. It treats a month as four weeks and a
blank as zero, and counts everyone who stays in the home. The command still calls it, for the limits
and for the old verdict, and works out the household and its income itself.

## Running it
Building needs Python 3.11 or later and a C compiler. The applicants and limits in samples/ are invented.

    stet release -o out/screen
    out/screen samples/limits.csv samples/applicants.json
    out/screen samples/limits.csv samples/applicants.json --explain A7

The first run prints [samples/report.txt](samples/report.txt), of which this is a part. A star marks
a changed outcome. `--explain` shows how one applicant's figures were reached.

    ID   Name         Old         New           Size          Monthly income      Limit
    A2   Ben Marsh    eligible    ineligible *     1               $1,733.34  $1,650.00
    A3   Cora Vale    ineligible  eligible *       2               $1,950.00  $2,230.00
    A4   Dev Rowan    eligible    undecided *      2       $1,500.00 or more  $2,230.00

    A4 Dev Rowan is undecided.
      Settles it: Sam Rowan's total income
        eligible if at most $730.00 a month
        ineligible if at least $730.01 a month

A fact *settles it* if every answer decides the case, *may settle it* if only the answers shown do,
and is otherwise *not enough alone*. The exit code is 0 whatever the verdicts are, 1 for a mistake in
a file or an unknown id, 2 for a wrong option or a file that can't be read, and 3 if output was lost.

## The files
**Limits** are a CSV of monthly dollars, as in [samples/limits.csv](samples/limits.csv): a row for
each household size from 1, and then one for each `additional` person.

**Applicants** are a JSON list, as in [samples/applicants.json](samples/applicants.json).

| Object | Fields |
|-|-|
| applicant | `id`, `name`, `people` (everyone else), `income`, `deductions` |
| person | `name`, `relationship` (`partner`, `child`, `dependent` or `other`), `nights` a year in the applicant's home, `income`, and `"opposing_party": true` if they are |
| regular income | `source`, gross `amount`, `per` (`week`, `two_weeks`, `half_month`, `month` or `year`) |
| irregular income | `source`, `weeks` that were looked at, and all the `payments` in those weeks |
| deduction | `kind` (`child_support`, `dependent_care`, `medical` or `work_expenses`), `amount`, `per` |

An amount, a payment or `nights` is a number, or a range such as `{"low": 300, "high": 450}`, which
may lack either end. **Left out or `null`, it's unknown.** So is a whole `income` or `deductions`:
write `[]` to say that there's none.

## The rules
- The household is the applicant, and each partner, child or dependent who stays 182 nights a year
  or more, unless they're the opposing party.
- Countable income is the household's income less the deductions. A year has 52 weeks and 12 months,
  and irregular pay is averaged over its weeks. Income equal to the limit is eligible.
- If it's unclear who is in the household, each size that it could be is compared with its own limit,
  on a row of its own. A verdict needs all the rows to agree.

[NOTES.md](NOTES.md) has the policy choices that an office should confirm.

## What's proved, and what's tested
These are proved for every case as it was read, and any limits. src/truth.stet defines their terms.
- Nobody is called ineligible who could be within the limit, or eligible who could be over it,
  however the open facts turn out. The true size and income are in one of the computed rows.
- Nobody is called eligible while an income is missing for them or a possible member.
- The opposing party's income changes neither the new verdict nor its rows. It can still change the
  *old* verdict, which is one of the faults that the comparison shows.
- A case whose members and amounts are all known is decided.
- If the true answer to a question is among those named, the verdict named is the true one. A
  question that "settles it" names every possible answer.

These are only tested:
- Reading the files, including that a blank is read as unknown and that the opposing party is marked.
- The Python module and its lookup. The number and range of its answers are checked on every run.
- The report's wording and rounding, and that it prints no figure with an opposing party's income.
- That a case is undecided only if it could go either way, and that a question names all the answers
  that would decide it. Both are compared with a slow model on generated cases.
