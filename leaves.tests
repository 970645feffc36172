import ./labels { Labels }
import ./reasons { leaf, split }

// The leaf that scores 99 needs a first value that's both above 4 and at most 2.
fn sample() -> Tree {
  split(0, 4, leaf(1), split(0, 2, leaf(99), split(1, 6, leaf(-3), leaf(5))))
}

fn digits() -> List<Domain> { List.filled(2, Domain.between(0, 9)) }

test "the leaves that can be reached are ranked for the aim" {
  var region = digits()
  expect ranked_leaves(sample(), :raise, edit region).map(each => each.gain) == [5, 1, -3]
  expect ranked_leaves(sample(), :lower, edit region).map(each => each.gain) == [3, -1, -5]
  expect region == digits()
}

test "a path leaves out what the region has settled" {
  var region = digits()
  region[1] = Domain.only(7)
  expect ranked_leaves(sample(), :raise, edit region) == [
    Leaf { gain: 5, path: [Condition { slot: 0, cut: 4, side: :right }] },
    Leaf { gain: 1, path: [Condition { slot: 0, cut: 4, side: :left }] },
  ]
}

test "a path keeps only the tightest condition on each side" {
  var region = digits()
  tree = split(0, 2, leaf(0), split(0, 5, leaf(1), leaf(2)))
  expect ranked_leaves(tree, :raise, edit region)[0].path
    == [Condition { slot: 0, cut: 5, side: :right }]
}

test "narrowing a region puts leaves out of reach" {
  var region = digits()
  leaves = ranked_leaves(sample(), :raise, edit region)
  expect next_reachable(leaves, 0, region) == 0
  narrow(edit region, Condition { slot: 0, cut: 4, side: :left })
  expect next_reachable(leaves, 0, region) == 1
  expect next_reachable(leaves, 2, region) == leaves.size
}

test "a tree's score is settled if the region reaches just one leaf" {
  var region = digits()
  region[0] = Domain.between(5, 9)
  expect settled_score(sample(), region) is none
  region[1] = Domain.between(0, 6)
  expect settled_score(sample(), region) == -3
  region[1].labels = Labels.of([-1])
  expect settled_score(sample(), region) is none
}
