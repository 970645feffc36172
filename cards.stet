// A field's card has the total gain, for each of its values, of the trees that split on no other
// field. However many of those there are, and however they're written, a search can then read off
// the best that the field can do.

import ./labels { Labels }
import ./leaves { Aim }
import ./regions { Domain, Value }
import ./trees { Tree }

// The bands are in rising order, and have every Int between them.
pub type Card { bands: List<Band>, labels: LabelGains, pub readonly tree_count: Size }

// The numbers from low to high, including both, all have this gain.
data Band { low: Int, high: Int, gain: i128 }

// Each label that's listed gains that much more than the rest do.
data LabelGains { rest: i128 = 0, extras: Map<Int, i128> = Map() }

// The gain rises by this much at this number, and stays so for all higher numbers.
data Jump { at: Int, rise: i128 }

// The most that any of a domain's values gains from a card, and some of the values that gain it.
pub data Peak { card: read Card, gain: i128, place: Domain }

// Adds up some trees that all split on just one field.
pub fn Card.new(trees: [read Tree], aim: Aim) -> Card {
  var jumps = List<Jump>(), labels = LabelGains {}
  for tree in trees {
    add_jumps(tree, aim, Int.min_value(), Int.max_value(), edit jumps)
    labels.add(label_gains(tree, aim).value)
  }

  jumps.sort_by_int(jump => jump.at)
  Card { bands: bands_of(jumps), labels, tree_count: trees.size }
}

// Adds jumps that give the numbers from low to high the tree's gain, and leave the rest alone.
fn add_jumps(tree: Tree, aim: Aim, low: Int, high: Int, edit jumps: List<Jump>) {
  match tree {
    :leaf(score) => {
      jumps.push(Jump { at: low, rise: aim.gain(score) })
      if high < Int.max_value() { jumps.push(Jump { at: high + 1, rise: -aim.gain(score) }) }
    }
    :split(split) => {
      if low <= split.cut {
        add_jumps(split.left, aim, low, min(high, split.cut), edit jumps)
      }

      if split.cut < high {
        add_jumps(split.right, aim, max(low, split.cut + 1), high, edit jumps)
      }
    }
  }
}

fn bands_of(jumps: [Jump]) -> List<Band> {
  var bands = List<Band>(), low = Int.min_value(), gain: i128 = 0
  for jump in jumps {
    if jump.at > low {
      bands.push(Band { low, high: jump.at - 1, gain })
      low = jump.at
    }

    gain += jump.rise
  }

  bands.push(Band { low, high: Int.max_value(), gain })
  bands
}

// It only visits the choices that the tree's sets list, so a long chain of them is quick. The box
// halves the stack that a deep tree takes.
fn label_gains(tree: Tree, aim: Aim) -> Box<LabelGains> {
  match tree {
    :leaf(score) => Box.of(LabelGains { rest: aim.gain(score) })
    :split(split) => {
      set = split.choices
        else return label_gains(if split.missing_goes_left { split.left } else { split.right }, aim)
      var gains = label_gains(split.right, aim)
      left = label_gains(split.left, aim)
      for label in set { gains.extras[label] = left.gain(label) - gains.rest }
      gains
    }
  }
}

fn LabelGains.gain(self, label: Int) -> i128 { @rest + (@extras.get(label) else 0) }

fn LabelGains.add(edit self, other: LabelGains) {
  @rest += other.rest
  for label, extra in other.extras { @extras.get_or_insert(label, 0) += extra }
}

pub fn Card.gain(self, value: Value) -> i128 {
  match value {
    :number(number) => @best_band(number, number).gain
    :label(label) => @labels.gain(label)
  }
}

// The first band that gains most, of those that have a number from low to high.
fn Card.best_band(self, low: Int, high: Int) -> Band {
  first = @bands.partition_point(band => band.high < low)
  var best = @bands[first]
  for band in @bands[first + 1..] {
    if band.low > high { break }
    if band.gain > best.gain { best = band }
  }

  best
}

pub fn Card.peak(self, domain: Domain) -> Peak {
  from self

  if @tree_count == 0 { return Peak { card: self, gain: 0, place: domain } }
  if not domain.has_numbers() { return @label_peak(domain.labels) }
  band = @best_band(domain.low, domain.high)
  if not domain.labels.is_empty() {
    peak = @label_peak(domain.labels)
    if peak.gain > band.gain { return peak }
  }

  Peak {
    card: self,
    gain: band.gain,
    place: Domain.between(max(band.low, domain.low), min(band.high, domain.high)),
  }
}

fn Card.label_peak(self, labels: Labels) -> Peak {
  from self

  var best = labels.list()[0], gain = @labels.gain(best)
  for label in labels.list()[1..] {
    if @labels.gain(label) > gain { (best, gain) = (label, @labels.gain(label)) }
  }

  Peak { card: self, gain, place: Domain.of_labels(Labels.of([best])) }
}

// How far a label's gain falls short of the peak.
pub fn Peak.label_loss(self, label: Int) -> i128 { @gain - @card.labels.gain(label) }

// The least that any number from low to high falls short of the peak.
pub fn Peak.least_loss(self, low: Int, high: Int) -> i128 {
  @gain - @card.best_band(low, high).gain
}
