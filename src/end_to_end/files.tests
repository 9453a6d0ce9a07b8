// Writes the files that several subjects' tests share, and the warnings that those should get.
import /src/common/counts { Counts }
import /src/testing/model { Grid }

pub const header_warning =
  "The first line looks like data, but was taken as the header and isn't counted.\n"

pub fn csv_of(counts: Counts) -> Text {
  var csv = "group,{counts.answers.join(",")}\n"
  for at, row in counts.cells {
    csv += "{counts.groups[at]},{row.map(count => "{count}").join(",")}\n"
  }

  csv
}

pub fn with_totals_row(take grid: Grid, place: u8?) -> Grid {
  if place is some(at) {
    grid.insert(Int(at) % (grid.size + 1), model.column_totals(grid))
  }

  grid
}

// The warning for each row that equals the sum of the others, if three or more rows have answers.
pub fn totals_warnings(grid: Grid, names: [Text], kind: Str) -> Text {
  if model.row_totals(grid).count(total => total > 0) < 3 { return "" }
  var warnings = ""
  for at, row in grid {
    if row == model.column_totals(grid[..at] + grid[at + 1..]) {
      warnings += "The {kind} \"{names[at]}\" adds up the others, but was tested as data.\n"
    }
  }

  warnings
}
