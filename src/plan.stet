// The plans that the team proposes, and which of them can be used.
import ./forest { Forest, ForestType }
import ./fraction { Fraction }
import ./percent { Percent }
import ./sheet { Name, Row, Sheet }

pub type Take = Int where it >= 0

// `takes` says how many plots to take from each of the forest's types, in the forest's order.
pub data Plan { name: Text, takes: List<Take> }

// The name of the plan that --suggest adds.
pub const suggested_name = "suggested"

pub type Refusal =
  | skips(type_name: Text)
  | too_few_plots(type_name: Text, wanted: Int, available: Int)

spec fn Refusal.is_true_of(self, forest_type: ForestType, taken: Int) -> Bool {
  match self {
    :skips(name) => name == forest_type.name.typed and taken == 0
    :too_few_plots(name, wanted, available) => name == forest_type.name.typed
      and wanted == taken
      and available == forest_type.plots.size
      and wanted > available
  }
}

// The plan has the row's name. It takes from each type what's written under that type's name, and
// nothing from a type that has no column.
pub spec fn Plan.is_read_from(self, row: Row, headings: [Name], forest: Forest) -> Bool {
  @name == row.cell(name_column(headings))
    and @takes.size == forest.types.size
    and every i in 0..@takes.size { is_take(@takes[i], row, headings, forest.types[i]) }
}

// The plans' names are in the first column that has a heading.
spec fn name_column(headings: [Name]) -> Int {
  headings.find_where(heading => heading.key.size > 0) else 0
}

spec fn is_take(wanted: Int, row: Row, headings: [Name], forest_type: ForestType) -> Bool {
  start = name_column(headings) + 1
  key = forest_type.name.key
  (wanted == 0 or any column in start..headings.size { headings[column].key == key })
    and every column in start..headings.size {
      if headings[column].key == key {
        is_written(wanted, row.cell(column), forest_type.plots.size)
      }
    }
}

// The cell is empty, or is a number of plots, or is a percentage of the `available` ones.
spec fn is_written(wanted: Int, cell: [u8], available: Int) -> Bool {
  last = cell.last() else return wanted == 0
  if last != '%' { return cell.parse_digits(10) == wanted }

  any number: Fraction {
    number.is_written_as(cell[..cell.size - 1]) and is_percentage(wanted, number, available)
  }
}

// `number` is 100 or less. `wanted` plots reach that percentage of them, and one fewer wouldn't.
spec fn is_percentage(wanted: Int, number: Fraction, available: Int) -> Bool {
  top = number.numerator.value()
  bottom = 100 * number.denominator.value()
  top <= bottom and (wanted - 1) * bottom < available * top <= wanted * bottom
}

// Reads CSV whose first column names the plans, and whose others are named after forest types.
// Blank columns are passed over. If a suggestion is to be added, no plan may have its name.
pub fn parse_all(text: Str, forest: Forest, adds_suggestion: Bool = false) -> List<Plan> {
  // Each row gives one plan, in the same order.
  claim if succeeds and Sheet.parse(text) returns file and file.headings() returns names {
    result.size == file.rows.size
      and every i, row in file.rows { result[i].is_read_from(row, names, forest) }
  }

  // Nothing is lost with the columns that are passed over.
  claim if succeeds and Sheet.parse(text) returns file { file.has_no_stray_cell() }

  // The plan that's chosen can't be taken for another of the same name.
  claim if succeeds { result.all_distinct(proposal => proposal.name) }

  claim if succeeds and adds_suggestion {
    every proposal in result { not sheet.is_same_name(proposal.name, "suggested") }
  }

  plans = Sheet.parse(text)
  plans.check_headings()
  headings = plans.headings()
  first = headings.find_where(heading => not heading.key.is_empty())
  if first is not some(names_at) or headings[names_at].key != "plan" {
    fail plans.header.mistake("the first column must be called \"plan\"")
  }

  plan_names = plans.names(names_at, "plan")
  if adds_suggestion { check_none_is_suggested(plan_names, plans.rows) }

  columns = type_columns(plans.header, headings, names_at + 1, forest)
  var found = List<Plan>()
  for at, row in plans.rows {
    invariant found.size == at
      and every i in 0..at { found[i].is_read_from(plans.rows[i], headings, forest) }

    takes = takes_in(row, columns, forest)
    prove every i in 0..takes.size { is_take(takes[i], row, headings, forest.types[i]) }

    found.push(Plan { name: plan_names[at].typed, takes })
  }

  found
}

fn check_none_is_suggested(names: [Name], rows: [Row]) {
  claim succeeds == every name in names { not sheet.is_same_name(name.typed, suggested_name) }

  unwanted = Name.of(suggested_name)
  if names.find_where(name => name.key == unwanted.key) is some(at) {
    fail rows[at].mistake("a plan can't be called \"{names[at].typed}\" with --suggest")
  }
}

// Of the headings in `start..end`, each type's is at its column, and nowhere else.
spec fn are_columns(
  columns: [Int?],
  headings: [Name],
  forest: Forest,
  start: Int,
  end: Int,
) -> Bool {
  columns.size == forest.types.size
    and 0 <= start
    and end <= headings.size
    and every i in 0..columns.size {
      (if columns[i] is some(found) { start <= found < end } else { true })
        and every column in start..end {
          (columns[i] == some(column)) == (headings[column].key == forest.types[i].name.key)
        }
    }
}

// The column of each of the forest's types, if it has one at `start` or after.
fn type_columns(header: Row, headings: [Name], start: Size, forest: Forest) -> List<Int?> {
  claim if succeeds { are_columns(result, headings, forest, start, headings.size) }

  var columns = List<Int?>.filled(forest.types.size, none)
  for column in start..headings.size {
    invariant are_columns(columns, headings, forest, start, min(column, headings.size))

    name = headings[column]
    if name.key.is_empty() { continue }

    at = forest.types.find_where(forest_type => forest_type.name.key == name.key)
      else fail header.mistake("no plot has the forest type \"{name.typed}\"")
    if columns[at] is not none {
      fail header.mistake("two columns are called \"{name.typed}\"")
    }

    columns[at] = column
  }

  columns
}

fn takes_in(row: Row, columns: [Int?], forest: Forest) -> List<Take> {
  require columns.size == forest.types.size
  claim if succeeds {
    result.size == columns.size and every i in 0..columns.size {
      if columns[i] is some(at) {
        is_written(result[i], row.cell(at), forest.types[i].plots.size)
      } else {
        result[i] == 0
      }
    }
  }

  var takes = List<Take>()
  for i, column in columns { takes.push(take_in(row, column, forest.types[i].plots.size)) }

  takes
}

// A type with no column, or with an empty cell, is skipped.
fn take_in(row: Row, column: Int?, available: Size) -> Take {
  claim if succeeds {
    if column is some(found) { is_written(result, row.cell(found), available) } else { result == 0 }
  }

  at = column else return 0
  cell = row.cells[at]
  if cell.is_empty() { return 0 }
  if not cell.has('%') { return row.whole_number(at, "a number of plots") }

  if Percent.read(cell) is not some(percent) or percent.is_over_100() {
    fail row.mistake(
      "a percentage must be from 0% to 100%, such as 25% or 12.5%, but is \"{cell}\""
    )
  }

  // Only the number of plots is kept. Scaling up by the percentage as it's typed would overestimate
  // whenever this rounds up.
  percent.of(available)
}

// Why the plan can't be used, if it can't.
pub fn Plan.refusal(self, forest: Forest) -> Refusal? {
  require @takes.size == forest.types.size

  // A plan is refused just when it skips a forest type, or would have to take some plot twice.
  claim (result is none)
    == every i, forest_type in forest.types { 1 <= @takes[i] <= forest_type.plots.size }

  // The reason that's given is true of the type that it names.
  claim if result is some(reason) {
    any i, forest_type in forest.types { reason.is_true_of(forest_type, @takes[i]) }
  }

  for i, forest_type in forest.types {
    wanted = @takes[i]
    available = forest_type.plots.size
    if wanted == 0 { return :skips(forest_type.name.typed) }
    if wanted > available {
      return :too_few_plots(forest_type.name.typed, wanted, available)
    }
  }

  none
}
