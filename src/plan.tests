fn small_forest() -> Forest {
  Forest.parse("plot,type,volume,cost\na,pine,1,1\nb,pine,2,1\nc,oak,3,1")
}

fn mistake_in(text: Str) -> Text {
  forest = small_forest()
  _ = parse_all(text, forest) catch e { return "{e.line}: {e.message}" }
  "no mistake"
}

fn refusal_of(text: Str) -> Refusal? { parse_all(text, small_forest())[0].refusal(small_forest()) }

test "columns are matched with forest types by name" {
  expect parse_all("Plan,OAK,pine\nA,1,2\nB,,1", small_forest())
    == [Plan { name: "A", takes: [2, 1] }, Plan { name: "B", takes: [1, 0] }]
}

test "a plan that skips a type is refused, however it skips it" {
  text =
    each("plan,pine,oak\nA,1,0", "plan,pine,oak\nA,1,", "plan,pine\nA,1", "plan,pine,oak\nA,1,0%")
  expect refusal_of(text) == :skips("oak")
}

test "a plan can take every plot, but no more" {
  expect refusal_of("plan,pine,oak\nA,2,1") is none
  expect refusal_of("plan,pine,oak\nA,3,1") == :too_few_plots("pine", 3, 2)
}

test "a mistake is explained" {
  expect mistake_in("pine,oak\n1,1") == `1: the first column must be called "plan"`
  expect mistake_in("plan,pine,oak") == "1: there are no plans below the header"
  expect mistake_in("plan,pine,elm\nA,1,1") == `1: no plot has the forest type "elm"`
  expect mistake_in("plan,oak,Oak\nA,1,1") == `1: two columns are called "Oak"`
  expect mistake_in("plan,oak\nA,1\na,1") == `3: plan "a" is already on line 2`
  expect mistake_in("plan,oak\nA,-1")
    == `2: a number of plots must be a whole number, 0 or more, but is "-1"`
}

test "a percentage is of its own type's plots, whatever order the columns are in" {
  expect parse_all("plan,oak,,pine\nA,100%,,100%\nB,.5%,, 50.0% \nC,7,,50.1%", small_forest()) == [
    Plan { name: "A", takes: [2, 1] },
    Plan { name: "B", takes: [1, 1] },
    Plan { name: "C", takes: [2, 7] },
  ]
}

test "a bad percentage is a mistake, even in a plan that would be refused" {
  cell = each(
    "%",
    ".%",
    "-5%",
    "-0%",
    "+5%",
    "25%%",
    "%25",
    "2%5",
    "25 %",
    "1e1%",
    "1.2.3%",
    "101%",
    "100.0000000000000000000001%",
    "99999999999999999999999%",
  )
  expect mistake_in("plan,pine,oak\nA,50%,1\nB,0,{cell}")
    == "3: a percentage must be from 0% to 100%, such as 25% or 12.5%, but is \"{cell}\""
}

test "a number without the sign is a number of plots" {
  expect refusal_of("plan,pine,oak\nA,25,25%") == :too_few_plots("pine", 25, 2)
  expect mistake_in("plan,pine,oak\nA,0.25,25%")
    == `2: a number of plots must be a whole number, 0 or more, but is "0.25"`
}

type Species = pine | oak | elm
data Column { species: Species, cells: [u8?; 2] }
type Columns = List<Column> where it.size <= 3

test "each plan takes what's written under each type's name" (columns: Columns) {
  forest = Forest.parse("plot,type,volume,cost\na,pine,1,1\nb,oak,2,1\nc,elm,3,1")
  var lines: List<Text> = ["plan", "A", "B"]
  for column in columns {
    lines[0].add(",{column.species.name.upper_ascii()}")
    for i, cell in column.cells {
      lines[i + 1].add(if cell is some(n) { ",{n}" } else { "," })
    }
  }

  text = lines.join("\n")
  if Set.of(columns.map(column => column.species)).size < columns.size {
    expect parse_all(text, forest) fails sheet.Mistake { line: 1, .. }
    return
  }

  expect parse_all(text, forest) == List.filled_by(2, i => Plan {
    name: ["A", "B"][i],
    takes: Species.all.map(species => {
      column = columns.first_where(other => other.species == species) else return Take(0)
      Take(column.cells[i] else 0)
    }),
  })
}

// A column with no heading: where it goes, and how each of its cells is left blank.
data Blank { at: u8, cells: [u8; 4] }
type Blanks = List<Blank> where it.size <= 4

const blank_cells: List<Text> = ["", " ", "\"\"", "\u{a0}", "\u{200b}"]

// Some of these are mistakes, which a blank column mustn't hide or reword.
const headers: List<Text> = [
  "plan,pine,oak",
  "Plan,oak,pine",
  "pine,plan,oak",
  "plan,oak,oak",
  "plan,elm,oak",
]

// The cells of a header and three plans, with the blank columns put in.
fn cells_with(header: Str, blanks: [Blank]) -> List<List<Text>> {
  var rows = [header, "A,1,2", "B,,3", "C,4,5"].map(line => line.split(',').map(cell => copy cell))
  for blank in blanks {
    for i, edit row in rows {
      cell = blank_cells[Int(blank.cells[i]) % blank_cells.size]
      row.insert(Int(blank.at) % (row.size + 1), cell)
    }
  }

  rows
}

fn file_of(rows: [List<Text>]) -> Text { rows.map(row => row.join(",")).join("\n") }

test "blank columns change nothing, wherever they stand" (blanks: Blanks, choice: u8) {
  header = headers[Int(choice) % headers.size]
  plain = file_of(cells_with(header, []))
  padded = file_of(cells_with(header, blanks))
  expect mistake_in(padded) == mistake_in(plain)
  if mistake_in(plain) == "no mistake" {
    expect parse_all(padded, small_forest()) == parse_all(plain, small_forest())
  }
}

test "the first cell under a blank heading is the mistake" (
  blanks: Blanks,
  is_filled: [[Bool; 7]; 3],
) {
  var rows = cells_with("plan,pine,oak", blanks), mistakes = List<Text>()
  for line in 2..=4 {
    for column in 0..rows[0].size {
      if blank_cells.has(rows[0][column]) and is_filled[line - 2][column] {
        rows[line - 1][column] = "{column}"
        mistakes.push("{line}: \"{column}\" is in a column that has no heading")
      }
    }
  }

  expect mistake_in(file_of(rows)) == (mistakes.first() else "no mistake")
}

test "a file with nothing but blank columns has no plan column" {
  expect mistake_in("\u{200b},\n,\u{200b}") == `1: the first column must be called "plan"`
}

test "a forest type may be called plan, even after a blank column" {
  forest = Forest.parse("plot,type,volume,cost\na,plan,1,1")
  expect parse_all(",plan,,plan\n,7,,1", forest) == [Plan { name: "7", takes: [1] }]
}
