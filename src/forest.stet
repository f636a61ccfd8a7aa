// The tract where every plot was measured.
part proofs/groups

import big { Nat }
import ./fraction { Fraction, natural }
import ./sheet { Name, Row, Sheet }

pub type Volume = Int where it >= 0

// `cost` is what it costs to walk to the plot.
pub data Plot { name: Name, type_name: Name, volume: Volume, cost: Fraction }

pub data ForestType { name: Name, plots: List<Plot> }

pub spec fn ForestType.volumes(self) -> [Int] { @plots.map(plot => Int(plot.volume)) }

pub type Forest { pub readonly types: List<ForestType> }
  // No plot is in the forest twice, whether in one type or in two.
  claim all_plots(@types).all_distinct(plot => plot.name.key)
  // Each plot is under its own type, and no type is in the forest twice.
  claim every forest_type in @types {
    every plot in forest_type.plots { plot.type_name.key == forest_type.name.key }
  }
  claim @types.all_distinct(forest_type => forest_type.name.key)
  // A column of the plans that has no heading can't be taken for a type's.
  claim every forest_type in @types { forest_type.name.key.size > 0 }
  // A type with no plots would have every plan refused.
  claim every forest_type in @types { forest_type.plots.size > 0 }

pub spec fn all_plots(types: [ForestType]) -> [Plot] {
  types.flat_map(forest_type => forest_type.plots)
}

// Where each of a plot's cells is in its row.
pub data Columns { plot: Int, type_name: Int, volume: Int, cost: Int }

pub fn Columns.of(plots: Sheet) -> Columns {
  claim if succeeds {
    plots.has_heading(result.plot, "plot")
      and plots.has_heading(result.type_name, "type")
      and plots.has_heading(result.volume, "volume")
      and plots.has_heading(result.cost, "cost")
  }

  Columns {
    plot: plots.column("plot"),
    type_name: plots.column("type"),
    volume: plots.column("volume"),
    cost: plots.column("cost"),
  }
}

// The plot has the name, the type, the volume and the cost that are written in the row.
pub spec fn Plot.is_read_from(self, row: Row, columns: Columns) -> Bool {
  @name.typed == row.cell(columns.plot)
    and @type_name.typed == row.cell(columns.type_name)
    and row.cell(columns.volume).parse_digits(10) == @volume
    and @cost.is_written_as(row.cell(columns.cost))
}

// Reads CSV with the columns plot, type, volume and cost.
pub fn Forest.parse(text: Str) -> Forest {
  // Each row counts once, and nothing else does.
  claim if succeeds and Sheet.parse(text) returns file and Columns.of(file) returns positions {
    all_plots(result.types).size == file.rows.size and every row in file.rows {
      all_plots(result.types).count(plot => plot.is_read_from(row, positions)) == 1
    }
  }

  entered = Sheet.parse(text)
  columns = Columns.of(entered)
  plots = read_plots(entered, columns)
  prove every i, row in entered.rows {
    plots.count(plot => plot.is_read_from(row, columns)) == 1
  } by {
    prove every j in 0..plots.size { plots[j].is_read_from(row, columns) == (i == j) }
  }

  Forest.of(plots)
}

fn read_plots(plots: Sheet, columns: Columns) -> List<Plot> {
  claim if succeeds {
    result.size == plots.rows.size
      and (every i, row in plots.rows { result[i].is_read_from(row, columns) })
      and result.all_distinct(plot => plot.name.key)
      and every plot in result { plot.type_name.key.size > 0 }
  }

  // A plot that was entered twice could appear twice in a sample.
  names = plots.names(columns.plot, "plot")
  var found = List<Plot>()
  for i, row in plots.rows {
    invariant found.size == i and every j in 0..i {
      found[j].name == names[j] and found[j].is_read_from(plots.rows[j], columns)
    }

    found.push(read_plot(row, names[i], columns))
  }

  found
}

fn read_plot(row: Row, take name: Name, columns: Columns) -> Plot {
  type_name = Name.of(row.cells[columns.type_name])
  if type_name.key.is_empty() { fail row.mistake("the plot has no forest type") }

  volume = row.whole_number(columns.volume, "the volume")
  cost_text = row.cells[columns.cost]
  cost = Fraction.parse(cost_text)
    else fail row.mistake("the cost must be a number such as 12 or 7.5, but is \"{cost_text}\"")

  Plot { name, type_name, volume, cost }
}

// Groups the plots by type. Types keep the order and the spelling that they first appear in.
fn Forest.of(plots: [Plot]) -> Forest {
  proved require plots.all_distinct(plot => plot.name.key)
  proved require every plot in plots { plot.type_name.key.size > 0 }
  claim is_permutation(all_plots(result.types), plots)

  groups = plots.group_by(plot => plot.type_name.key)

  // Counting is quicker with the small volumes first, since the tallies stay short for longer.
  types = groups.values().map(group => ForestType {
    name: group[0].type_name,
    plots: group.sorted_by(plot => plot.volume),
  })

  spec entries = groups.entry_list()
  prove every i in 0..types.size { types[i].name.key == entries[i].key }
  prove every wanted in all_plots(types) + plots {
    all_plots(types).count_of(wanted) == plots.count_of(wanted)
  } by {
    sum_by_groups(plots, plot => plot.type_name.key, groups, plot => Int(plot == wanted))
    count_by_types(types, entries, wanted)
  }

  Forest { types }
}

pub fn Forest.true_volume(self) -> Nat {
  claim result.value() == @types.sum(forest_type => forest_type.volumes().sum())

  var total = Nat.zero()
  for forest_type in @types {
    for plot in forest_type.plots { total = total.add(natural(plot.volume)) }
  }

  total
}
