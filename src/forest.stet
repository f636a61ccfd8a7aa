// The tract where every plot was measured.
import big { Nat }
import unicode
import ./fraction { Fraction, natural }
import ./sheet { Sheet }

pub type Volume = Int where it >= 0

pub data ForestType {
  name: Text,
  volumes: List<Volume>,  // One for each plot.
  cost: Fraction,         // What it costs to walk to all of its plots.
}

pub data Forest { types: List<ForestType> }

// Reads CSV with the columns plot, type, volume and cost. Types keep the order they first appear
// in.
pub fn Forest.parse(text: Str) -> Forest {
  plots = Sheet.parse(text)
  plot_column = plots.column("plot")
  type_column = plots.column("type")
  volume_column = plots.column("volume")
  cost_column = plots.column("cost")

  // A plot that was entered twice could appear twice in a sample.
  plots.check_names(plot_column, "plot")

  var types = Map<Text, ForestType>()
  for row in plots.rows {
    name = row.cells[type_column]
    if name.is_empty() { fail row.mistake("the plot has no forest type") }

    volume = row.whole_number(volume_column, "the volume")
    cost_text = row.cells[cost_column]
    cost = Fraction.parse(cost_text)
      else fail row.mistake("the cost must be a number such as 12 or 7.5, but is \"{cost_text}\"")

    edit forest_type = types.get_or_insert_by(unicode.name_key(name), () => ForestType {
      name,
      volumes: [],
      cost: Fraction.whole(Nat.zero()),
    })

    forest_type.volumes.push(volume)
    forest_type.cost = forest_type.cost.add(cost)
  }

  // Counting is quicker with the small volumes first, since the tallies stay short for longer.
  for _, edit forest_type in types { forest_type.volumes.sort() }

  Forest { types: types.values() }
}

pub fn Forest.true_volume(self) -> Nat {
  claim result.value() == @types.sum(forest_type => forest_type.volumes.sum())

  var total = Nat.zero()
  for forest_type in @types {
    for volume in forest_type.volumes { total = total.add(natural(volume)) }
  }

  total
}
