type Small = Int where 0 <= it <= 3

fn labels_of(bits: [Bool; 3]) -> Labels { Labels.of([0, 1, 2].filter(label => bits[label])) }

// The numbers and labels in a region of one slot.
fn members(region: [Domain]) -> (List<Int>, List<Int>) {
  domain = region[0]
  ([0, 1, 2, 3].filter(number => domain.low <= number <= domain.high), copy domain.labels.list())
}

test "a condition and its opposite divide a region" (
  low: Small,
  high: Small,
  held: [Bool; 3],
  cut: Small,
  side: Side,
  taken: [Bool; 3],
) {
  if low > high and not held.has(true) { return }  // A domain can't be empty.
  region: List<Domain> = [Domain { low, high, labels: labels_of(held) }]
  condition = Condition { slot: 0, cut, side, labels: labels_of(taken) }
  (numbers, labels) = members(region)
  var has_both = true
  for (half, is_met) in [(condition, true), (condition.opposite(region), false)] {
    its_numbers = numbers.filter(number => ((number <= cut) == (side is :left)) == is_met)
    its_labels = labels.filter(label => taken[label] == is_met)
    expect half.is_possible(region) == (its_numbers.size + its_labels.size > 0)
    if not half.is_possible(region) { has_both = false }
    if half.is_open(region) {
      var narrowed = copy region
      narrow(edit narrowed, half)
      expect members(narrowed) == (its_numbers, its_labels)
    }
  }

  expect condition.is_open(region) == has_both
}

test "the nearest record keeps a label that the region has, and otherwise prefers a number" {
  both = Domain { low: 5, high: 9, labels: Labels.of([-1]) }
  region = [both, both, Domain.between(5, 9), Domain.of_labels(Labels.of([2, 4]))]
  expect nearest(region, [-1, 3, -1, 3]) == [-1, 5, 5, 2]
}
