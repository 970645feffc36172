// A field's card has the total gain, for each of its values, of the trees that split on no other
// field. However many of those there are, and however they're written, a search can then read off
// the best that the field can do.

import ./ceilings { could_gain, is_bounded, max_gain, max_leaf_gain, max_shortfall, max_trees }
import ./labels { Labels }
import ./leaves { Aim }
import ./regions { Domain, Value }
import ./trees { Tree }

pub type Card { bands: List<Band>, labels: LabelGains, pub readonly tree_count: Size }
  claim are_tiled(@bands, Int.max_value() + 1) and @labels.could_come_from(@tree_count)
  claim every band in @bands { could_gain(band.gain, @tree_count) }

// The numbers from low to high, including both, all have this gain.
data Band { low: Int, high: Int, gain: i128 }

// Each label that's listed gains that much more than the rest do.
data LabelGains { rest: i128 = 0, extras: Map<Int, i128> = Map() }

// The gain rises by this much at this number, and stays so for all higher numbers.
data Jump { at: Int, rise: i128 }

// The most that any of a domain's values gains from a card, and some of the values that gain it.
// Where values tie, it prefers `near`, so that an example stays close to the record.
pub data Peak { card: read Card, near: Int, gain: i128, place: Domain }

// Adds up some trees that all split on just one field.
pub fn Card.new(trees: [read Tree], aim: Aim) -> Card {
  claim never panics except ["deep recursion"]
  claim result.tree_count == trees.size
  claim every value: Value {
    result.gain_of(value) == trees.sum(tree => aim.gain_for(tree, value))
  }

  var jumps = List<Jump>(), labels = LabelGains {}
  for at, tree in trees {
    invariant are_small(jumps) and labels.could_come_from(at)
    invariant every number: Int {
      if is_int(number) {
        rise_to(jumps, number) == trees[..at].sum(each => aim.gain_for(each, :number(number)))
          and could_gain(rise_to(jumps, number), at)
      }
    }

    invariant every label: Int {
      if is_int(label) {
        labels.gain_of(label) == trees[..at].sum(each => aim.gain_for(each, :label(label)))
      }
    }

    add_jumps(tree, aim, Int.min_value(), Int.max_value(), edit jumps)
    labels.add(label_gains(tree, aim).value)
  }

  jumps.sort_by_int(jump => jump.at)
  bands = bands_of(jumps)

  // Every number is in a band, and sorting the jumps hasn't changed what they add up to.
  prove every number: Int {
    if is_int(number) { gain_in(bands, number) == rise_to(jumps, number) }
  }

  prove every number: Int {
    if is_int(number) {
      rise_to(jumps, number) == trees.sum(tree => aim.gain_for(tree, :number(number)))
    }
  }

  Card { bands, labels, tree_count: trees.size }
}

// Adds jumps that give the numbers from low to high the tree's gain, and leave the rest alone.
fn add_jumps(tree: Tree, aim: Aim, low: Int, high: Int, edit jumps: List<Jump>) {
  proved require low <= high and are_small(jumps)
  claim never panics except ["deep recursion"]
  claim are_small(jumps)
  claim every number: Int {
    if is_int(number) {
      rise_to(jumps, number) - rise_to(old jumps, number)
        == if low <= number <= high { aim.gain_for(tree, :number(number)) } else { 0 }
    }
  }

  match tree {
    :leaf(score) => {
      jumps.push(Jump { at: low, rise: aim.gain(score) })
      if high < Int.max_value() { jumps.push(Jump { at: high + 1, rise: -aim.gain(score) }) }
    }
    :split(split) => {
      if low <= split.cut {
        add_jumps(split.left, aim, low, min(high, split.cut), edit jumps)
      }

      if split.cut < high {
        add_jumps(split.right, aim, max(low, split.cut + 1), high, edit jumps)
      }
    }
  }
}

fn bands_of(jumps: [Jump]) -> List<Band> {
  proved require are_small(jumps) and jumps.sorted((a, b) => a.at < b.at)
  claim never panics
  claim are_tiled(result, Int.max_value() + 1)
  claim every band in result { agrees(band, jumps) }

  var bands = List<Band>(), low = Int.min_value(), gain: i128 = 0
  for at, jump in jumps {
    invariant are_tiled(bands, low) and every band in bands { agrees(band, jumps) }
    invariant gain == jumps[..at].sum(each => each.rise) and is_bounded(gain, at * max_leaf_gain)
    invariant every earlier in 0..at { jumps[earlier].at <= low }

    if jump.at > low {
      bands.push(Band { low, high: jump.at - 1, gain })
      low = jump.at
    }

    gain += jump.rise
  }

  bands.push(Band { low, high: Int.max_value(), gain })
  bands
}

// It only visits the choices that the tree's sets list, so a long chain of them is quick. The box
// halves the stack that a deep tree takes.
fn label_gains(tree: Tree, aim: Aim) -> Box<LabelGains> {
  claim never panics except ["deep recursion"]
  claim result.could_come_from(1)
  claim every label: Int {
    if is_int(label) { result.gain_of(label) == aim.gain_for(tree, :label(label)) }
  }

  match tree {
    :leaf(score) => Box.of(LabelGains { rest: aim.gain(score) })
    :split(split) => {
      set = split.choices
        else return label_gains(if split.missing_goes_left { split.left } else { split.right }, aim)
      var gains = label_gains(split.right, aim)
      gains.replace(set, label_gains(split.left, aim).value)
      gains
    }
  }
}

fn LabelGains.gain(self, label: Int) -> i128 {
  proved require @could_come_from(max_trees)
  claim never panics
  claim result == @gain_of(label)

  @rest + (@extras.get(label) else 0)
}

// Gives the labels in the set the other's gains.
fn LabelGains.replace(edit self, set: Set<Int>, other: LabelGains) {
  proved require @could_come_from(1) and other.could_come_from(1)
  claim never panics
  claim @could_come_from(1)
  claim every label: Int {
    @gain_of(label) == if set.has(label) { other.gain_of(label) } else { (old self).gain_of(label) }
  }

  for label in set { @extras[label] = other.gain(label) - @rest }
}

fn LabelGains.add(edit self, other: LabelGains) {
  proved require @could_come_from(max_trees) and other.could_come_from(1)
  claim never panics
  claim @rest == old @rest + other.rest
  claim every label: Int {
    @gain_of(label) == (old self).gain_of(label) + other.gain_of(label)
  }

  for label, extra in other.extras { @extras.get_or_insert(label, 0) += extra }
  @rest += other.rest
}

pub fn Card.gain(self, value: Value) -> i128 {
  claim never panics
  claim result == @gain_of(value) and could_gain(result, @tree_count)

  match value {
    :number(number) => @best_band(number, number, number).gain
    :label(label) => @labels.gain(label)
  }
}

// A band that gains most, of those that have a number from low to high.
fn Card.best_band(self, low: Int, high: Int, near: Int) -> Band {
  proved require low <= high
  claim never panics
  claim max(low, result.low) <= min(high, result.high) and could_gain(result.gain, @tree_count)
  claim every number in result.low..=result.high { gain_in(@bands, number) == result.gain }
  claim every number in low..=high { gain_in(@bands, number) <= result.gain }

  first = @bands.partition_point(band => band.high < low)
  var best = first
  for at in first + 1..@bands.size {
    invariant every number in low..=@bands[at - 1].high {
      gain_in(@bands, number) <= @bands[best].gain
    }

    if @bands[at].low > high { break }
    rise = @bands[at].gain - @bands[best].gain
    if rise > 0 or (rise == 0 and @bands[at].low <= near) { best = at }
  }

  @bands[best]
}

pub fn Card.peak(self, domain: Domain, near: Int) -> Peak {
  from self

  claim never panics
  claim identical(result.card, self) and result.is_of(domain)

  if @tree_count == 0 { return Peak { card: self, near, gain: 0, place: domain } }
  if not domain.has_numbers() { return @label_peak(domain.labels, near) }
  band = @best_band(domain.low, domain.high, near)
  if not domain.labels.is_empty() {
    peak = @label_peak(domain.labels, near)
    if peak.gain > band.gain or (peak.gain == band.gain and peak.place.labels.has(near)) {
      return peak
    }
  }

  Peak {
    card: self,
    near,
    gain: band.gain,
    place: Domain.between(max(band.low, domain.low), min(band.high, domain.high)),
  }
}

fn Card.label_peak(self, labels: Labels, near: Int) -> Peak {
  from self

  proved require not labels.is_empty()
  claim never panics
  claim identical(result.card, self) and result.is_of(Domain { low: 1, high: 0, labels })

  var best = if labels.has(near) { near } else { labels.list()[0] }
  var gain = @labels.gain(best)
  for label in labels.list() {
    invariant labels.list().has(best) and gain == @labels.gain_of(best)

    if @labels.gain(label) > gain { (best, gain) = (label, @labels.gain(label)) }
  }

  Peak { card: self, near, gain, place: Domain.of_labels(Labels.of([best])) }
}

// Returns each card's peak in the region, and their total gain.
pub fn peaks_of(cards: [Card], region: [Domain], near: [Int]) -> (List<Peak>, i128) {
  from cards

  proved require cards.size == region.size == near.size
    and cards.sum(card => card.tree_count) <= max_trees
  claim never panics
  claim are_peaks(result.0, region) and is_bounded(result.1, max_gain)
  claim every point: List<Value> {
    if point.size == cards.size {
      card_gain(cards, point) == result.1 - shortfall(result.0, cards.size, point)
    }
  }

  peaks = List.filled_by(cards.size, slot => cards[slot].peak(region[slot], near[slot]))
  var total: i128 = 0
  for slot, peak in peaks {
    invariant could_gain(total, cards[..slot].sum(card => card.tree_count))
    invariant every point: List<Value> {
      if point.size == cards.size {
        range_list(0, slot).sum(each => cards[each].gain_of(point[each]))
          == total - shortfall(peaks, slot, point)
      }
    }

    total += peak.gain
  }

  (peaks, total)
}

// Finds a slot's peak again, in a narrower domain. Returns how far it fell.
pub fn lower_peak(edit peaks: List<Peak>, slot: Int, domain: Domain) -> i128 {
  proved require 0 <= slot < peaks.size and is_bounded(peaks[slot].gain, max_gain)
  proved require every value: Value {
    if domain.covers(value) { peaks[slot].loss(value) >= 0 }
  }

  claim never panics
  claim identical(peaks, (old peaks).with_item_at(slot, peaks[slot])) and peaks[slot].is_of(domain)
  claim 0 <= result <= max_shortfall
  claim every point: List<Value> {
    if point.size == peaks.size {
      shortfall(peaks, peaks.size, point) == shortfall(old peaks, peaks.size, point) - result
    }
  }

  lower = peaks[slot].card.peak(domain, peaks[slot].near)
  prove lower.loss(lower.place.sample()) == 0 and peaks[slot].loss(lower.place.sample()) >= 0
  fall = peaks[slot].gain - lower.gain
  peaks[slot] = lower
  prove every point: List<Value> {
    if point.size == peaks.size {
      shortfall(peaks, peaks.size, point) == shortfall(old peaks, peaks.size, point) - fall
    }
  } by {
    changes_one_peak(old peaks, peaks, slot, point, peaks.size)
  }

  fall
}

// How far a label's gain falls short of the peak.
pub fn Peak.label_loss(self, label: Int) -> i128 {
  proved require is_bounded(@gain, max_gain)
  claim never panics
  claim result == @loss(:label(label)) and is_bounded(result, max_shortfall)

  @gain - @card.labels.gain(label)
}

// The least that any number from low to high falls short of the peak.
pub fn Peak.least_loss(self, low: Int, high: Int) -> i128 {
  proved require low <= high and is_bounded(@gain, max_gain)
  proved require every number in low..=high { @loss(:number(number)) >= 0 }
  claim never panics
  claim 0 <= result <= max_shortfall
  claim every number in low..=high { result <= @loss(:number(number)) }

  band = @card.best_band(low, high, @near)
  @gain - band.gain
}

pub spec fn Card.gain_of(self, value: Value) -> Int {
  match value {
    :number(number) => gain_in(@bands, number)
    :label(label) => @labels.gain_of(label)
  }
}

// What a point gains from a card for each slot.
pub spec fn card_gain(cards: [Card], point: [Value]) -> Int {
  range_list(0, min(cards.size, point.size)).sum(slot => cards[slot].gain_of(point[slot]))
}

pub spec fn Peak.loss(self, value: Value) -> Int { @gain - @card.gain_of(value) }

// How far a point falls short of the peaks of the slots before `end`.
pub spec fn shortfall(peaks: [Peak], end: Int, point: [Value]) -> Int {
  range_list(0, min(end, min(peaks.size, point.size))).sum(slot => peaks[slot].loss(point[slot]))
}

pub spec fn Peak.is_of(self, domain: Domain) -> Bool {
  @place.is_within(domain)
    and could_gain(@gain, @card.tree_count)
    and (every value: Value {
      if domain.covers(value) { @loss(value) >= 0 }
    })
    and every value: Value {
      if @place.covers(value) { @loss(value) == 0 }
    }
}

pub spec fn are_peaks(peaks: [Peak], region: [Domain]) -> Bool {
  peaks.size == region.size and every slot in 0..peaks.size { peaks[slot].is_of(region[slot]) }
}

spec fn is_int(number: Int) -> Bool { Int.min_value() <= number <= Int.max_value() }

spec fn are_small(jumps: [Jump]) -> Bool {
  every jump in jumps { is_bounded(jump.rise, max_leaf_gain) }
}

// Whether this many trees could add up to each of the gains.
spec fn LabelGains.could_come_from(self, tree_count: Int) -> Bool {
  could_gain(@rest, tree_count) and every label: Int { could_gain(@gain_of(label), tree_count) }
}

spec fn LabelGains.gain_of(self, label: Int) -> Int { @rest + (@extras.get(label) else 0) }

spec fn rise_to(jumps: [Jump], number: Int) -> Int {
  jumps.sum(jump => if jump.at <= number { jump.rise } else { 0 })
}

spec fn agrees(band: Band, jumps: [Jump]) -> Bool {
  every number in band.low..=band.high { rise_to(jumps, number) == band.gain }
}

spec fn gain_in(bands: [Band], number: Int) -> Int {
  at = bands.find_where(band => number <= band.high) else return 0
  bands[at].gain
}

// Whether the bands are in rising order, and have every Int below `end` between them.
spec fn are_tiled(bands: [Band], end: Int) -> Bool {
  (every at, band in bands { band.low == start_of(bands, at) and band.low <= band.high })
    and start_of(bands, bands.size) == end
    and every j in 0..bands.size {
      every i in 0..j { bands[i].high < bands[j].low }
    }
}

spec fn start_of(bands: [Band], at: Int) -> Int {
  if 0 < at <= bands.size { bands[at - 1].high + 1 } else { Int.min_value() }
}

proof fn changes_one_peak(before: [Peak], after: [Peak], slot: Int, point: [Value], end: Int) {
  require before.size == after.size == point.size, 0 <= slot < point.size, 0 <= end <= point.size
  require every other in 0..point.size { other == slot or identical(after[other], before[other]) }
  claim shortfall(after, end, point) - shortfall(before, end, point)
    == if slot < end {
      after[slot].loss(point[slot]) - before[slot].loss(point[slot])
    } else {
      0
    }

  decreases end

  if end > 0 { changes_one_peak(before, after, slot, point, end - 1) }
}
