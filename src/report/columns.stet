// Lays out the report's table.
import unicode
import ../policy { Policy }
import ../results { Screened }
import ../screening { SizeRow }
import ./differences { difference_cells }
import ./money { dollars, monthly_range }

fn size_cells(row: SizeRow) -> List<Text> {
  var cells: List<Text> = ["{row.size}", monthly_range(row.countable), dollars(row.monthly_limit)]
  if row.monthly_ceiling is some(ceiling) {
    cells.append([monthly_range(row.gross), dollars(ceiling)])
  }

  cells
}

// A household whose size is uncertain has a row for each size.
pub fn results_table(results: [Screened], policy: Policy, compare: Bool) -> Text {
  var rows: List<List<Text>> = [["ID", "Name", "Old", "New", "Size", "Monthly income", "Limit"]]
  var alignments: List<unicode.Align> = [:left, :left, :left, :left, :right, :right, :right]
  if policy.ceilings is not none {
    rows[0].append(["Gross income", "Ceiling"])
    alignments.append([:right, :right])
  }

  if compare {
    rows[0].append(["Old income", "Difference"])
    alignments.append([:right, :right])
  }

  for screened in results {
    mark = if screened.has_changed() { " *" } else { "" }
    who: List<Text> = [
      screened.case.id,
      screened.case.name,
      screened.old_verdict.name,
      "{screened.verdict.name}{mark}",
    ]

    for at, row in screened.rows {
      start: List<Text> = if at == 0 { who } else { ["", "", "", ""] }
      var cells = start + size_cells(row)
      if compare {
        cells.append(difference_cells(row.countable, screened.old_income()))
      }

      rows.push(cells)
    }
  }

  unicode.format_table(rows, alignments)
}
