// Why grouping the plots by type loses none of them, and repeats none.
part of forest

proof fn count_by_types(types: [ForestType], groups: [MapEntry<Text, List<Plot>>], wanted: Plot) {
  require types.size == groups.size
  require every i in 0..types.size { is_permutation(types[i].plots, groups[i].value) }
  decreases types.size
  claim all_plots(types).count_of(wanted)
    == groups.sum(group => group.value.sum(plot => Int(plot == wanted)))

  spec last = types.size - 1
  if last >= 0 {
    count_by_types(types[..last], groups[..last], wanted)
    permutation_count_of(types[last].plots, groups[last].value, wanted)
  }
}
