import ./reasons { leaf, split }
import ./test/shapes { with_idle_cut }

// The tests of the search rely on this to reach it.
test "a tree on one field goes on a card, unless it has an idle cut on another" {
  fields = ["x", "y"].map(name => Field { name, low: 0, high: 9 })
  stump = split(0, 4, leaf(0), leaf(1))
  plan = Plan.new(Model.new(fields, [stump, with_idle_cut(stump, 1)], 1), :raise)
  expect plan.cards.map(card => card.tree_count) == [1, 0] and plan.trees.size == 1
}
