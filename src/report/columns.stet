// Lays out the report's table. One list of columns gives its headings, alignments and cells.
import unicode { Align }
import ../policy { Policy }
import ../results { Screened, differ_only_in_old_figures }
import ../screening { SizeRow }
import ./differences { difference_cell, old_income_cell }
import ./money { dollars, monthly_range }

// A column that's about the applicant is left blank after their first row.
table Column     | heading: Str     | align: Align | is_about_applicant: Bool {
  id             | "ID"             | :left        | true
  applicant_name | "Name"           | :left        | true
  old_verdict    | "Old"            | :left        | true
  new_verdict    | "New"            | :left        | true
  size           | "Size"           | :right       | false
  countable      | "Monthly income" | :right       | false
  limit          | "Limit"          | :right       | false
  gross          | "Gross income"   | :right       | false
  ceiling        | "Ceiling"        | :right       | false
  old_income     | "Old income"     | :right       | false
  difference     | "Difference"     | :right       | false
}

fn columns_for(policy: Policy, compare: Bool) -> List<Column> {
  var columns: List<Column> = [
    :id,
    :applicant_name,
    :old_verdict,
    :new_verdict,
    :size,
    :countable,
    :limit,
  ]
  if policy.ceilings is not none { columns.append([:gross, :ceiling]) }
  if compare { columns.append([:old_income, :difference]) }
  columns
}

fn Column.cell(self, screened: Screened, row: SizeRow) -> Text {
  match self {
    :id => screened.case.id
    :applicant_name => screened.case.name
    :old_verdict => screened.old_verdict.name
    :new_verdict => "{screened.verdict.name}{if screened.has_changed() { " *" } else { "" }}"
    :size => "{row.size}"
    :countable => monthly_range(row.countable)
    :limit => dollars(row.monthly_limit)
    :gross => monthly_range(row.gross)
    :ceiling => dollars(row.monthly_ceiling else panic("a policy's ceilings cover every size"))
    :old_income => old_income_cell(screened.old_income())
    :difference => difference_cell(row.countable, screened.old_income())
  }
}

// A household whose size is uncertain has a row for each size, and `at` says which.
fn cells(columns: [Column], screened: Screened, at: Size) -> List<Text> {
  columns.map(column => {
    if at > 0 and column.is_about_applicant { "" } else { column.cell(screened, screened.rows[at]) }
  })
}

pub fn results_table(results: [Screened], policy: Policy, compare: Bool) -> Text {
  columns = columns_for(policy, compare)
  var lines: List<List<Text>> = [columns.map(column => "{column.heading}")]
  for screened in results {
    for at in 0..screened.rows.size { lines.push(cells(columns, screened, at)) }
  }

  unicode.format_table(lines, columns.map(column => column.align))
}

// Only the columns that --compare adds read the old figures.
pub proof fn table_ignores_old_figures(a: Screened, b: Screened, policy: Policy) {
  require differ_only_in_old_figures(a, b)

  claim if results_table([a], policy, false) returns x
      and results_table([b], policy, false) returns y {
    x == y
  }

  columns = columns_for(policy, false)
  prove every column in columns { column is not :old_income | :difference }
  prove every at in 0..a.rows.size {
    if cells(columns, a, at) returns x and cells(columns, b, at) returns y { x == y }
  }
}
