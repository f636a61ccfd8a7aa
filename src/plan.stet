// The plans that the team proposes, and which of them can be used.
import unicode
import ./forest { Forest }
import ./sheet { Sheet }

pub type Take = Int where it >= 0

// `takes` says how many plots to take from each of the forest's types, in the forest's order.
pub data Plan { name: Text, takes: List<Take> }

pub type Refusal =
  | skips(type_name: Text)
  | too_few_plots(type_name: Text, wanted: Int, available: Int)

// Reads CSV whose first column names the plans, and whose others are named after forest types.
pub fn parse_all(text: Str, forest: Forest) -> List<Plan> {
  plans = Sheet.parse(text)
  if unicode.name_key(plans.header.cells[0]) != "plan" {
    fail plans.header.mistake("the first column must be called \"plan\"")
  }

  names = plans.names(0, "plan")
  columns = type_columns(plans.header, forest)
  List.filled_by(names.size, i => Plan {
    name: names[i].typed,
    takes: columns.map(column => take_in(plans.rows[i], column)),
  })
}

// The column of each of the forest's types, if it has one.
fn type_columns(header: sheet.Row, forest: Forest) -> List<Int?> {
  keys = forest.types.map(forest_type => forest_type.name.key)
  var columns = List<Int?>.filled(keys.size, none)
  for column in 1..header.cells.size {
    name = header.cells[column]
    at = keys.find(unicode.name_key(name))
      else fail header.mistake("no plot has the forest type \"{name}\"")
    if columns[at] is not none { fail header.mistake("two columns are called \"{name}\"") }
    columns[at] = column
  }

  columns
}

// A type with no column, or with an empty cell, is skipped.
fn take_in(row: sheet.Row, column: Int?) -> Take {
  at = column else return 0
  if row.cells[at].is_empty() { 0 } else { row.whole_number(at, "a number of plots") }
}

// Why the plan can't be used, if it can't.
pub fn Plan.refusal(self, forest: Forest) -> Refusal? {
  require @takes.size == forest.types.size

  // A plan is refused just when it skips a forest type, or would have to take some plot twice.
  claim (result is none)
    == every i, forest_type in forest.types { 1 <= @takes[i] <= forest_type.plots.size }

  for i, forest_type in forest.types {
    wanted = @takes[i]
    available = forest_type.plots.size
    if wanted == 0 { return :skips(forest_type.name.typed) }
    if wanted > available {
      return :too_few_plots(forest_type.name.typed, wanted, available)
    }
  }

  none
}
