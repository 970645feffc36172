type Small = Int where -2 <= it <= 5

fn labels_of(numbers: [Small]) -> Labels {
  var rising = numbers.map(number => Int(number)).sorted()
  rising.dedup()
  Labels.of(rising)
}

test "labels agree with plain lists" (first: List<Small>, second: List<Small>, label: Small) {
  (a, b) = (labels_of(first), labels_of(second))
  expect a.is_empty() == first.is_empty()
  expect a.has(label) == first.has(label)
  expect a.overlaps(b) == first.any(each => second.has(each))
  expect a.has_all(b) == second.all(each => first.has(each))
  expect a.intersection(b) == labels_of(first.filter(each => second.has(each)))
  expect a.difference(b) == labels_of(first.filter(each => not second.has(each)))
}
