// Names that a person can't tell apart are the same name, wherever the program compares them.
import ./forest { Forest }
import ./plan { Plan }

// Characters that take up no room on a screen.
const unseen = "\u{1}\u{7f}\u{ad}\u{34f}\u{61c}\u{200b}\u{200c}\u{200d}\u{200e}\u{202a}\u{fe0f}\u{feff}".char_list()

// Ways to write the space between two words.
const gaps: List<Text> = [
  " ",
  "  ",
  "\t",
  "\n",
  " \r\n",
  "\u{a0}",
  "\u{2009}",
  "\u{202f}",
  "\u{3000}",
  " \u{200b} ",
]

data Disguise { gap: u8, marks: Marks }
data Mark { at: u8, which: u8 }
type Marks = List<Mark> where it.size <= 3

// A cell that looks like `name`.
fn Disguise.of(self, name: Str) -> Text {
  var pieces = name.char_list().map(c => if c == ' ' { gaps[Int(@gap) % gaps.size] } else { "{c}" })
  for mark in @marks {
    pieces.insert(Int(mark.at) % (pieces.size + 1), "{unseen[Int(mark.which) % unseen.size]}")
  }

  "\"{pieces.join("")}\""
}

fn forest_of(rows: Str) -> Forest { Forest.parse("plot,type,volume,cost\n{rows}") }

test "plots or plans that look the same are repeats" (first: Disguise, second: Disguise) {
  name = "cre\u{302}te 12"
  expect forest_of("{first.of(name)},oak,1,1\n{second.of(name)},oak,1,1") fails Mistake { .. }

  tract = forest_of("a,oak,1,1")
  plans = "plan,oak\n{first.of(name)},1\n{second.of(name)},1"
  expect plan.parse_all(plans, tract) fails Mistake { .. }
}

test "plots that look different aren't repeats" (first: Disguise, second: Disguise) {
  other = each("n 11 2", "n 112", "n\u{303} 1 12")
  rows = "{first.of("n 1 12")},oak,1,1\n{second.of(other)},oak,1,1"
  expect forest_of(rows).types[0].plots.size == 2
}

test "types and columns that look the same are the same" (first: Disguise, second: Disguise) {
  header = ["plot", "type", "volume", "cost"].map(name => first.of(name)).join(",")
  tract = Forest.parse("{header}\na,{first.of("red oak")},1,1\nb,{second.of("red oak")},1,1")
  expect tract.types.size == 1
  expect plan.parse_all("{first.of("plan")},{second.of("red oak")}\nA,2", tract)
    == [Plan { name: "A", takes: [2] }]
}

test "a name that can't be seen is no name" (blank: Disguise) {
  expect forest_of("{blank.of(" ")},oak,1,1") fails Mistake {
    line: 2,
    message: "the plot has no name",
  }

  expect forest_of("a,{blank.of(" ")},1,1") fails Mistake {
    line: 2,
    message: "the plot has no forest type",
  }
}
