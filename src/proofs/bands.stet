// Why the differences between the counts below each edge count each sample in one band.
part of spread

proof fn count_in_band(totals: [Int], band: Band, scale: Int) {
  require scale >= 1, band.from.value() <= band.below.value()
  claim totals.count(total => band.holds(total, scale))
    == totals.count(total => total < band.below.value() * scale)
      - totals.count(total => total < band.from.value() * scale)
}

proof fn edges_surround(total: Int, lowest: Int, highest: Int, scale: Int, width: Int) {
  require 0 <= lowest <= total <= highest, scale >= 1, width >= 1
  claim lowest / scale / width * width * scale <= total
  claim total < (highest / scale / width + 1) * width * scale
}

proof fn differences_add_up(bands: [Band], below: [Nat]) {
  require below.size == bands.size + 1
  require every i in 0..bands.size {
    bands[i].count.value() == below[i + 1].value() - below[i].value()
  }

  decreases bands.size
  claim bands.sum(band => band.count.value()) == below[bands.size].value() - below[0].value()

  if bands.size > 0 {
    differences_add_up(bands[..bands.size - 1], below[..bands.size])
  }
}
