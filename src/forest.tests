import ./sheet { Mistake }

fn mistake_in(text: Str) -> Text {
  _ = Forest.parse(text) catch e { return "{e.line}: {e.message}" }
  "no mistake"
}

fn mistake_in_rows(rows: Str) -> Text { mistake_in("plot,type,volume,cost\n{rows}") }

// A line for each type, with the name, volume and cost of each of its plots.
fn shown(forest: Forest) -> List<Text> {
  forest.types.map(group => {
    plots = group.plots.map(plot => "{plot.name.typed} {plot.volume} {plot.cost.exact_text()}")
    "{group.name.typed}: {plots.join(", ")}"
  })
}

test "plots are grouped by type, however the type is capitalized" {
  forest = Forest.parse("plot,type,volume,cost\na,Pine,30,1.5\nb,oak,7,2\nc, pine ,10,0.25\n")
  expect shown(forest) == ["Pine: c 10 1/4, a 30 1 1/2", "oak: b 7 2"]
  expect forest.true_volume() == natural(47)
}

test "a spreadsheet's file is read, with its columns in any order" {
  forest =
    Forest.parse("\u{feff}Cost,Note,Volume,Type,Plot\r\n2,\"wet, steep\",5,oak,1\r\n,,,,\r\n")
  expect shown(forest) == ["oak: 1 5 2"]
}

test "a plot can't be entered twice, even under another type" {
  expect mistake_in_rows("a1,oak,1,1\n\nA1,pine,2,2") == `4: plot "A1" is already on line 2`
}

test "a mistake in the header is explained" {
  expect mistake_in("") == "1: the file is empty"
  expect mistake_in("plot,type,cost\na,oak,1") == `1: there's no column called "volume"`
  expect mistake_in("plot,type,volume,cost,Cost") == `1: two columns are called "cost"`
  expect mistake_in_rows("") == "1: there are no plots below the header"
}

test "a line break is a mistake in a heading, or in a cell that has nothing else" {
  message = "a quoted cell runs past the end of this line"
  expect mistake_in("plot,type,volume,cost,\"long\nnotes\"\na,oak,1,1,") == "1: {message}"
  expect mistake_in_rows("a,oak,1,1\n,,,\"\n\"") == "3: {message}"
}

test "a mistake in a row is explained" {
  expect mistake_in_rows("a,oak,1") == "2: expected 4 cells, but found 3"
  expect mistake_in_rows("a,oak,1,250,3") == "2: expected 4 cells, but found 5"
  expect mistake_in_rows(",oak,1,1") == "2: the plot has no name"
  expect mistake_in_rows("a,,1,1") == "2: the plot has no forest type"
  expect mistake_in_rows("a,oak,9223372036854775808,1") == "2: the volume is too large"
  expect mistake_in_rows("a,oak,1,-1")
    == `2: the cost must be a number such as 12 or 7.5, but is "-1"`
  expect mistake_in_rows("\"a,oak,1,1") == "2: a quote isn't closed"

  volume = each("", "1.5", "-1", "many")
  expect mistake_in_rows("a,oak,{volume},1")
    == "2: the volume must be a whole number, 0 or more, but is \"{volume}\""
}

// A row of a generated file. There are few names, so plots often share a type, and sometimes a
// name.
data Entered { plot: PlotNumber, stand: TypeNumber, volume: u8, cents: u16, spelling: Spelling }
type PlotNumber = Int where 0 <= it < 30
type TypeNumber = Int where 0 <= it < 3
type Spelling = plain | capitals | padded | quoted | split_accent
type Rows = List<Entered> where 1 <= it.size <= 8

fn spelled(number: Int, spelling: Spelling) -> Text {
  match spelling {
    :plain => "\u{e9}{number}"
    :capitals => "\u{c9}{number}"
    :padded => "\u{a0} \u{e9}{number}\t"
    :quoted => "\"\u{e9}{number}\""
    :split_accent => "e\u{301}{number}"
  }
}

// `turn` moves the columns around.
fn file_of(rows: [Entered], turn: u8) -> Text {
  var lines: List<List<Text>> = [["plot", "type", "note", "volume", "cost"]]
  for row in rows {
    lines.push([
      spelled(row.plot, row.spelling),
      spelled(row.stand, row.spelling),
      "7",
      "{row.volume}",
      "{row.cents / 100}.{(row.cents % 100).zero_pad(2)}",
    ])
  }

  first = Int(turn) % 5
  lines.map(cells => (cells[first..] + cells[..first]).join(",")).join("\n")
}

test "each row counts once under its own type, unless a plot is repeated" (rows: Rows, turn: u8) {
  for at, row in rows {
    if rows[..at].find_where(earlier => earlier.plot == row.plot) is some(first) {
      mistake = mistake_in(file_of(rows, turn))
      expect mistake.starts_with("{at + 2}: plot ")
      expect mistake.ends_with(" is already on line {first + 2}")
      return
    }
  }

  var stands = List<Int>()
  for row in rows { stands.push_unique(row.stand) }

  forest = Forest.parse(file_of(rows, turn))
  expect forest.types.size == stands.size
  for i, stand in stands {
    found = forest.types[i].plots.map(
      plot => "{plot.name.key} {plot.volume} {plot.cost.numerator}/{plot.cost.denominator}"
    )
    expected = rows
      .filter(row => row.stand == stand)
      .map(row => "{Name.of(spelled(row.plot, :plain)).key} {row.volume} {row.cents}/100")
    expect forest.types[i].name.key == Name.of(spelled(stand, :plain)).key
    expect found.sorted() == expected.sorted()
  }
}

test "plots that differ only in their names both count" {
  expect shown(Forest.parse("plot,type,volume,cost\na,oak,5,1\nb,oak,5,1")) == ["oak: a 5 1, b 5 1"]
}

test "a plot can't be entered twice under names that look the same" {
  // A pasted file's byte-order mark, a zero-width space, a no-break space and a doubled space.
  again = each("\u{feff}N 1", "N 1\u{200b}", "N\u{a0}1", "N  1")
  expect mistake_in_rows("N 1,oak,5,1\n{again},oak,5,1")
    == "3: plot \"{again}\" is already on line 2"
}
