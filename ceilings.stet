// How large a search's sums can get. These ceilings are all inside an i128, which is how the proofs
// show that nothing overflows. They hold for every model, so none is refused because of them.

// A model's trees are in a list, whose size is a Size. It's 2^56.
pub const max_trees: Int = Size.largest()

// A leaf's gain is an Int, which may have been negated.
pub const max_leaf_gain: i128 = 1 << 63

// What all of a model's trees can gain together. It's 2^119.
pub const max_gain: i128 = max_trees * max_leaf_gain

// How far one such gain can fall short of another.
pub const max_shortfall: i128 = 2 * max_gain

// A search only goes on if its goal can be gained, and then raises the goal by a shortfall.
pub const max_goal: i128 = max_gain + max_shortfall

// How far one leaf can lead another. A vote stakes a share of that.
pub const max_lead: i128 = 2 * max_leaf_gain

// A poll is a list too, so it has at most max_trees votes.
pub const max_poll_stake: i128 = max_trees * max_lead

// A label can lose all of a poll's stakes, and fall short of its card's peak too.
pub const max_label_loss: i128 = max_poll_stake + max_shortfall

// A tree stakes its lead twice over if its votes count in both a tally and a poll.
pub const max_tree_stake: i128 = 2 * max_lead

// What all of a model's trees can stake together. It's 2^121.
pub const max_forest_stake: i128 = max_trees * max_tree_stake

// A ballot has room for this much stake, and this many votes for one side of a slot's cuts. That's
// more than a search casts, and little enough that no sum of stakes and votes overflows.
pub const max_stake: i128 = 1 << 126
pub const max_votes = 1 << 62

// Whether the amount is no further from 0 than the ceiling.
pub spec fn is_bounded(amount: Int, ceiling: Int) -> Bool { -ceiling <= amount <= ceiling }

// Whether this many trees could add up to the gain.
pub spec fn could_gain(gain: Int, tree_count: Int) -> Bool {
  is_bounded(gain, tree_count * max_leaf_gain)
}
