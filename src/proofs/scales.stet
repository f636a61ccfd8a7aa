// Why the common scale makes every type's weight a whole number.
part of spread

proof fn still_whole(plots: Int, scale: Int, wanted: Int, factor: Int) {
  require plots >= 0, scale >= 1, wanted >= 1, factor >= 0, (plots * scale) % wanted == 0
  claim (plots * (scale * factor)) % wanted == 0

  prove plots * (scale * factor) == wanted * (plots * scale / wanted * factor)
}

proof fn now_whole(plots: Int, scale: Int, wanted: Int, common: Int, shared: Int) {
  require plots >= 0, scale >= 1, wanted >= 1, common >= 1, shared >= 1
  require plots % common == 0,
    wanted % common == 0,
    scale % shared == 0,
    (wanted / common) % shared == 0
  claim (plots * (scale * (wanted / common / shared))) % wanted == 0

  spec factor = wanted / common / shared
  prove wanted == common * shared * factor
  prove plots * scale == (plots / common) * (scale / shared) * (common * shared)
  prove plots * (scale * factor) == wanted * ((plots / common) * (scale / shared))
}
