ID   Name         Old         New           Size          Monthly income      Limit  Old income  Difference
A1   Ada Quill    eligible    eligible         1               $1,200.00  $1,650.00   $1,200.00       $0.00
A2   Ben Marsh    eligible    ineligible *     1               $1,733.34  $1,650.00   $1,600.00    +$133.34
A3   Cora Vale    ineligible  eligible *       2               $1,950.00  $2,230.00           -           -
A4   Dev Rowan    eligible    undecided *      2       $1,500.00 or more  $2,230.00   $1,500.00           -
A5   Eli Thorn    eligible    undecided *      1               $2,000.00  $1,650.00   $2,000.00       $0.00
                                               2               $2,000.00  $2,230.00   $2,000.00       $0.00
A6   Fay Orchard  eligible    undecided *      1       $1,348.75 or more  $1,650.00   $1,245.00           -
A7   Gus Pike     ineligible  eligible *       2  $2,023.34 to $2,153.34  $2,230.00   $2,500.00           -
A8   Hana Frost   ineligible  ineligible       2       $3,416.67 or more  $2,230.00   $3,416.66           -
A9   Ines Lark    ineligible  eligible *       1               $1,100.00  $1,650.00   $3,900.00  -$2,800.00
A10  Jon Birch    eligible    undecided *      1  $1,316.67 to $1,900.00  $1,650.00   $1,600.00           -

* Changed for 8 of 10: 3 to eligible, 1 to ineligible, 4 to undecided.
Largest difference: A9 Ines Lark, -$2,800.00.

A4 Dev Rowan is undecided.
  Settles it: Sam Rowan's total income
    eligible if at most $730.00 a month
    ineligible if at least $730.01 a month

A5 Eli Thorn is undecided.
  Settles it: Mia Thorn's nights in the home
    ineligible if at most 181 a year
    eligible if at least 182 a year

A6 Fay Orchard is undecided.
  Settles it: Fay Orchard's day labor, payment 3
    eligible if at most $278.07
    ineligible if at least $278.08

A10 Jon Birch is undecided.
  May settle it: Jon Birch's deliveries
    eligible if at most $392.30 a week
    ineligible if at least $426.93 a week
  Not enough alone: work expenses
