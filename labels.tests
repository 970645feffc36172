type Pick = Int where 0 <= it < 8

// Some sets of these have bits, and some are too sparse.
const samples = [Int.min_value(), -1, 0, 1, 63, 64, 130, Int.max_value()]

fn labels_of(picks: [Pick]) -> Labels {
  var rising = picks.map(pick => samples[pick]).sorted()
  rising.dedup()
  Labels.of(rising)
}

test "labels agree with plain lists" (first: List<Pick>, second: List<Pick>, pick: Pick) {
  // Long lists nearly always have a label that's too far out for bits.
  for is_near in [false, true] {
    ones = first.filter(each => not is_near or 2 <= each <= 6)
    others = second.filter(each => not is_near or 2 <= each <= 6)
    (a, b) = (labels_of(ones), labels_of(others))
    expect a.is_empty() == ones.is_empty()
    expect a.has(samples[pick]) == ones.has(pick)
    expect a.overlaps(b) == ones.any(each => others.has(each))
    expect a.has_all(b) == others.all(each => ones.has(each))
    expect a.intersection(b).list() == labels_of(ones.filter(each => others.has(each))).list()
    expect a.among(Set.of(b.list())).list() == a.intersection(b).list()
    expect a.difference(b).list() == labels_of(ones.filter(each => not others.has(each))).list()
  }
}
