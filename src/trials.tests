// Small forests and plans for generated tests, and what listing all their samples gives.
import ./forest { Forest }
import ./listing
import ./plan { Take }

pub type Volume = Int where 0 <= it <= 40
pub type Cost = Int where 0 <= it <= 5  // In quarters.
pub data Plot { volume: Volume, cost: Cost }
pub type Plots = List<Plot> where 1 <= it.size <= 5

// One forest type. `choice` decides how many of its plots a plan takes.
pub data Stand { plots: Plots, choice: u8 }
pub type Stands = List<Stand> where 1 <= it.size <= 4

// Every number of plots that a plan can take divides this, so estimates are whole numbers of 60ths.
pub const parts = 60

pub fn Stand.wanted(self) -> Take { 1 + Int(@choice) % @plots.size }

// Each Cost as it's typed, with different numbers of decimal places.
const cost_texts: List<Text> = ["0", "0.25", ".5", "0.750", "1", "1.25"]

pub fn plots_file(stands: [Stand]) -> Text {
  var text = "plot,type,volume,cost\n"
  for i, stand in stands {
    for j, plot in stand.plots {
      text.add("p{i}-{j},t{i},{plot.volume},{cost_texts[plot.cost]}\n")
    }
  }

  text
}

pub fn forest_of(stands: [Stand]) -> Forest { Forest.parse(plots_file(stands)) }

// A forest with a type for each list of volumes, which may be of any size. Its plots cost nothing.
pub fn forest_with(volumes: [List<Int>]) -> Forest {
  var text = "plot,type,volume,cost\n"
  for i, group in volumes {
    for j, volume in group { text.add("p{i}-{j},t{i},{volume},0\n") }
  }

  Forest.parse(text)
}

pub fn takes_of(stands: [Stand]) -> List<Take> { stands.map(stand => stand.wanted()) }

pub fn true_volume(stands: [Stand]) -> Int {
  stands.sum(stand => stand.plots.sum(plot => plot.volume))
}

// Each sample's estimate, in 60ths.
pub fn estimates(stands: [Stand]) -> List<Int> {
  var so_far: List<Int> = [0]
  for stand in stands {
    totals = listing.totals(stand.plots.map(plot => Int(plot.volume)), stand.wanted())
    so_far =
      listing.sums(so_far, totals.map(total => total * parts * stand.plots.size / stand.wanted()))
  }

  so_far
}

// Each sample's walking cost, in quarters.
pub fn costs(stands: [Stand]) -> List<Int> {
  var so_far: List<Int> = [0]
  for stand in stands {
    so_far =
      listing.sums(so_far, listing.totals(stand.plots.map(plot => Int(plot.cost)), stand.wanted()))
  }

  so_far
}
