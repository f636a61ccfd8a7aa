// Names that a person can't tell apart are the same name, wherever the program compares them.
import ./forest { Forest }
import ./plan { Plan }

// Characters that take up no room on a screen.
const unseen = "\u{1}\u{7f}\u{ad}\u{34f}\u{61c}\u{200b}\u{200c}\u{200d}\u{200e}\u{202a}\u{fe0f}\u{feff}".char_list()

// Ways to write the space between two words.
const gaps: List<Text> = [
  " ",
  "  ",
  "\t",
  "\u{b}",
  " \u{2028}",
  "\u{a0}",
  "\u{2009}",
  "\u{202f}",
  "\u{3000}",
  " \u{200b} ",
]

data Disguise { gap: u8, marks: Marks }
data Mark { at: u8, which: u8 }
type Marks = List<Mark> where it.size <= 3

// A cell that looks like `name`.
fn Disguise.of(self, name: Str) -> Text {
  var pieces = name.char_list().map(c => if c == ' ' { gaps[Int(@gap) % gaps.size] } else { "{c}" })
  for mark in @marks {
    pieces.insert(Int(mark.at) % (pieces.size + 1), "{unseen[Int(mark.which) % unseen.size]}")
  }

  "\"{pieces.join("")}\""
}

fn forest_of(rows: Str) -> Forest { Forest.parse("plot,type,volume,cost\n{rows}") }

test "plots or plans that look the same are repeats" (first: Disguise, second: Disguise) {
  name = "cre\u{302}te 12"
  expect forest_of("{first.of(name)},oak,1,1\n{second.of(name)},oak,1,1") fails Mistake { .. }

  tract = forest_of("a,oak,1,1")
  plans = "plan,oak\n{first.of(name)},1\n{second.of(name)},1"
  expect plan.parse_all(plans, tract) fails Mistake { .. }
}

test "plots that look different aren't repeats" (first: Disguise, second: Disguise) {
  other = each("n 11 2", "n 112", "n\u{303} 1 12")
  rows = "{first.of("n 1 12")},oak,1,1\n{second.of(other)},oak,1,1"
  expect forest_of(rows).types[0].plots.size == 2
}

test "types and columns that look the same are the same" (first: Disguise, second: Disguise) {
  header = ["plot", "type", "volume", "cost"].map(name => first.of(name)).join(",")
  tract = Forest.parse("{header}\na,{first.of("red oak")},1,1\nb,{second.of("red oak")},1,1")
  expect tract.types.size == 1
  expect plan.parse_all("{first.of("plan")},{second.of("red oak")}\nA,2", tract)
    == [Plan { name: "A", takes: [2] }]
}

test "a name that can't be seen is no name" (blank: Disguise) {
  expect forest_of("{blank.of(" ")},oak,1,1") fails Mistake {
    line: 2,
    message: "the plot has no name",
  }

  expect forest_of("a,{blank.of(" ")},1,1") fails Mistake {
    line: 2,
    message: "the plot has no forest type",
  }
}

// Cells as they're typed, and as they're read.
const closed_cells: List<(Text, Text)> = [
  ("", ""),
  (" wet ", "wet"),
  (`""`, ""),
  (`""""`, `"`),
  (`"wet, 12"" deep"`, `wet, 12" deep`),
]

// Cells whose quote is still open where their line ends.
const open_cells: List<Text> = [`"`, `" `, `"wet`, `"wet, 12"" deep`, `"""`, "\"a\rb\""]

// A line of two cells. If it has an open one, that takes the place of the second.
data Typed { first: u8, second: u8, open: u8?, has_cr: Bool }

test "the first quote that's left open is the mistake, or else each filled line is a row" (
  lines: List<Typed>,
) {
  var text = "", rows = List<Row>(), open_lines = List<Int>()
  for at, line in lines {
    first = closed_cells[Int(line.first) % closed_cells.size]
    second = closed_cells[Int(line.second) % closed_cells.size]
    last = if line.open is some(which) {
      open_cells[Int(which) % open_cells.size]
    } else {
      second.0
    }

    text.add("{first.0},{last}{if line.has_cr { "\r\n" } else { "\n" }}")
    if line.open is not none { open_lines.push(at + 1) }
    if first.1 != "" or second.1 != "" {
      rows.push(Row { line: at + 1, cells: [first.1, second.1] })
    }
  }

  if open_lines.first() is some(line) {
    refused = Sheet.parse(text) catch e {
      expect e == Mistake { line, message: "a quoted cell runs past the end of this line" }
      return
    }

    panic("a file of {refused.rows.size} rows was accepted")
  }

  expect filled_rows(text) == rows
}

test "in every short file that's accepted, no line is swallowed by another" {
  pieces: [Str; 5] = ["a", ",", `"`, "\n", "\r"]
  for number in 0..5.pow(7) {
    text = List.filled_by(7, place => pieces[number / 5.pow(place) % 5]).join("")
    file = Sheet.parse(text) catch _ { continue }
    rows = [file.header] + file.rows
    for at, line in text.replace("\r\n", "\n").replace("\r", "\n").lines() {
      letters = rows.filter(row => row.line == at + 1).sum(row => row.cells.join("").count("a"))
      expect (text, letters) == (text, line.count("a"))
    }
  }
}
