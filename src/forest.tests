import ./sheet { Mistake }

fn mistake_in(text: Str) -> Text {
  _ = Forest.parse(text) catch e { return "{e.line}: {e.message}" }
  "no mistake"
}

fn mistake_in_rows(rows: Str) -> Text { mistake_in("plot,type,volume,cost\n{rows}") }

// A line for each type, with the name, volume and cost of each of its plots.
fn shown(forest: Forest) -> List<Text> {
  forest.types.map(group => {
    plots = group.plots.map(plot => "{plot.name} {plot.volume} {plot.cost.exact_text()}")
    "{group.name}: {plots.join(", ")}"
  })
}

test "plots are grouped by type, however the type is capitalized" {
  forest = Forest.parse("plot,type,volume,cost\na,Pine,30,1.5\nb,oak,7,2\nc, pine ,10,0.25\n")
  expect shown(forest) == ["Pine: c 10 1/4, a 30 1 1/2", "oak: b 7 2"]
  expect forest.true_volume() == natural(47)
}

test "a spreadsheet's file is read, with its columns in any order" {
  forest =
    Forest.parse("\u{feff}Cost,Note,Volume,Type,Plot\r\n2,\"wet, steep\",5,oak,1\r\n,,,,\r\n")
  expect shown(forest) == ["oak: 1 5 2"]
}

test "a plot can't be entered twice, even under another type" {
  expect mistake_in_rows("a1,oak,1,1\n\nA1,pine,2,2") == `4: plot "A1" is already on line 2`
}

test "a mistake in the header is explained" {
  expect mistake_in("") == "1: the file is empty"
  expect mistake_in("plot,type,cost\na,oak,1") == `1: there's no column called "volume"`
  expect mistake_in("plot,type,volume,cost,Cost") == `1: two columns are called "cost"`
  expect mistake_in_rows("") == "1: there are no plots below the header"
}

test "a mistake in a row is explained" {
  expect mistake_in_rows("a,oak,1") == "2: expected 4 cells, but found 3"
  expect mistake_in_rows(",oak,1,1") == "2: the plot has no name"
  expect mistake_in_rows("a,,1,1") == "2: the plot has no forest type"
  expect mistake_in_rows("a,oak,9223372036854775808,1") == "2: the volume is too large"
  expect mistake_in_rows("a,oak,1,-1")
    == `2: the cost must be a number such as 12 or 7.5, but is "-1"`
  expect Forest.parse("plot,type,volume,cost\n\"a,oak,1,1") fails Mistake { line: 2, .. }

  volume = each("", "1.5", "-1", "many")
  expect mistake_in_rows("a,oak,{volume},1")
    == "2: the volume must be a whole number, 0 or more, but is \"{volume}\""
}
