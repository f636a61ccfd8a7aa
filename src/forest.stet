// The tract where every plot was measured.
import big { Nat }
import unicode
import ./fraction { Fraction, natural }
import ./sheet { Row, Sheet }

pub type Volume = Int where it >= 0

// `cost` is what it costs to walk to the plot.
pub data Plot { name: Text, type_name: Text, volume: Volume, cost: Fraction }

pub data ForestType { name: Text, plots: List<Plot> }

pub spec fn ForestType.volumes(self) -> [Int] { @plots.map(plot => Int(plot.volume)) }

pub data Forest { types: List<ForestType> }

// Where each of a plot's cells is in its row.
data Columns { plot: Int, type_name: Int, volume: Int, cost: Int }

// Reads CSV with the columns plot, type, volume and cost.
pub fn Forest.parse(text: Str) -> Forest { Forest.of(read_plots(Sheet.parse(text))) }

fn read_plots(plots: Sheet) -> List<Plot> {
  columns = Columns {
    plot: plots.column("plot"),
    type_name: plots.column("type"),
    volume: plots.column("volume"),
    cost: plots.column("cost"),
  }

  // A plot that was entered twice could appear twice in a sample.
  plots.check_names(columns.plot, "plot")
  plots.rows.map(row => read_plot(row, columns))
}

fn read_plot(row: Row, columns: Columns) -> Plot {
  type_name = row.cells[columns.type_name]
  if type_name.is_empty() { fail row.mistake("the plot has no forest type") }

  volume = row.whole_number(columns.volume, "the volume")
  cost_text = row.cells[columns.cost]
  cost = Fraction.parse(cost_text)
    else fail row.mistake("the cost must be a number such as 12 or 7.5, but is \"{cost_text}\"")

  Plot { name: row.cells[columns.plot], type_name, volume, cost }
}

// Groups the plots by type. Types keep the order and the spelling that they first appear in.
fn Forest.of(plots: [Plot]) -> Forest {
  groups = plots.group_by(plot => unicode.name_key(plot.type_name)).values()

  // Counting is quicker with the small volumes first, since the tallies stay short for longer.
  Forest {
    types: groups.map(group => ForestType {
      name: group[0].type_name,
      plots: group.sorted_by(plot => plot.volume),
    }),
  }
}

pub fn Forest.true_volume(self) -> Nat {
  claim result.value() == @types.sum(forest_type => forest_type.volumes().sum())

  var total = Nat.zero()
  for forest_type in @types {
    for plot in forest_type.plots { total = total.add(natural(plot.volume)) }
  }

  total
}
