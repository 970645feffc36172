// A label is a value that has no order: the position of a choice, or the code for missing.

import bitset { BitSet }

const bits_per_word = 64

// A set of labels. The search copies these all the time, and most are empty, so copies share their
// members, and an empty set has none.
pub type Labels { members: Frozen<Members>? }

// The bits are the same labels, and are much quicker to compare. Only dense labels have them.
type Members { rising: List<Int>, bits: BitSet? }
  claim @rising.size > 0 and is_rising(@rising)
  claim if @bits is some(bits) {
    every label: Int { bits.has(label) == @rising.has(label) }
  }

pub fn Labels.empty() -> Labels { Labels { members: none } }

pub fn Labels.of(take rising: List<Int>) -> Labels {
  proved require is_rising(rising)
  claim never panics
  claim result.list() == old rising

  if rising.is_empty() { return Labels.empty() }
  bits = if are_dense(rising) { some(bits_of(rising)) } else { none }
  Labels { members: Frozen.of(Members { rising, bits }) }
}

fn Labels.of_bits(take bits: BitSet) -> Labels {
  claim never panics
  claim every label: Int { result.list().has(label) == (old bits).has(label) }

  rising = bits.list().map(label => Int(label))
  if not are_dense(rising) { return Labels.of(rising) }
  Labels { members: Frozen.of(Members { rising, bits }) }
}

// Whether there are some labels, and a bit for each number from 0 to the highest would take no more
// room than their list. A code can be any Int, so a table that's indexed by labels needs this too.
pub fn are_dense(rising: [Int]) -> Bool {
  highest = rising.last() else return false
  rising[0] >= 0 and highest / bits_per_word < rising.size
}

fn bits_of(labels: [Int]) -> BitSet {
  proved require every label in labels { 0 <= label <= Size.largest() }
  claim every label: Int { result.has(label) == labels.has(label) }

  var bits = BitSet.new()
  for label in labels { bits.add(label) }
  bits
}

pub fn Labels.list(self) -> [Int] {
  claim is_rising(result)

  members = @members else return []
  members.rising
}

pub fn Labels.is_empty(self) -> Bool {
  claim result == @list().is_empty()

  @members is none
}

pub inline fn Labels.has(self, label: Int) -> Bool {
  claim never panics
  claim result == @list().has(label)

  members = @members else return false
  if members.bits is some(bits) { return bits.has(label) }
  at = members.rising.partition_point(each => each < label)
  at < members.rising.size and members.rising[at] == label
}

pub inline fn Labels.overlaps(self, other: Labels) -> Bool {
  claim never panics
  claim result == any label in @list() { other.list().has(label) }

  members = @members else return false
  others = other.members else return false
  if members.bits is some(bits) and others.bits is some(more) { return bits.has_any(more) }
  if members.rising.size < others.rising.size {
    other.has_any(@list())
  } else {
    @has_any(other.list())
  }
}

fn Labels.has_any(self, labels: [Int]) -> Bool { labels.any(label => @has(label)) }

pub fn Labels.has_all(self, other: Labels) -> Bool {
  claim never panics
  claim result == every label in other.list() { @list().has(label) }

  if @members?.bits is some(bits) and other.members?.bits is some(others) {
    return bits.has_all(others)
  }

  other.list().all(label => @has(label))
}

pub inline fn Labels.intersection(self, other: Labels) -> Labels {
  claim never panics
  claim every label: Int {
    result.list().has(label) == (@list().has(label) and other.list().has(label))
  }

  claim result.list() == @list().filter(label => other.list().has(label)) by {
    are_equal(result.list(), @list().filter(label => other.list().has(label)))
  }

  members = @members else return Labels.empty()
  if members.bits is some(bits) and other.members?.bits is some(others) {
    var common = copy bits
    common.retain_all(others)
    return Labels.of_bits(common)
  }

  if other.list().size < members.rising.size {
    Labels.of(other.list().filter(label => @has(label)))
  } else {
    Labels.of(members.rising.filter(label => other.has(label)))
  }
}

pub fn Labels.difference(self, other: Labels) -> Labels {
  claim never panics
  claim every label: Int {
    result.list().has(label) == (@list().has(label) and not other.list().has(label))
  }

  claim result.list() == @list().filter(label => not other.list().has(label)) by {
    are_equal(result.list(), @list().filter(label => not other.list().has(label)))
  }

  bits = @members?.bits else return Labels.of(@list().filter(label => not other.has(label)))
  var rest = copy bits
  if other.members?.bits is some(others) {
    rest.remove_all(others)
  } else {
    for at, label in other.list() {
      invariant every each: Int {
        rest.has(each) == (bits.has(each) and not other.list()[..at].has(each))
      }

      rest.remove(label)
    }
  }

  Labels.of_bits(rest)
}

// The labels that are in the set.
pub fn Labels.among(self, set: Set<Int>) -> Labels {
  claim never panics
  claim every label: Int {
    result.list().has(label) == (@list().has(label) and set.has(label))
  }

  if @members?.bits is some(bits) and set.size < @list().size {
    var common = BitSet.new()
    for label in set {
      invariant every each: Int {
        common.has(each) == (bits.has(each) and set.has(each) and not _rest.has(each))
      }

      if bits.has(label) { common.add(label) }
    }

    return Labels.of_bits(common)
  }

  Labels.of(@list().filter(label => set.has(label)))
}

pub spec fn is_rising(labels: [Int]) -> Bool {
  every j in 0..labels.size {
    every i in 0..j { labels[i] < labels[j] }
  }
}

proof fn are_equal(first: [Int], second: [Int]) {
  require is_rising(first), is_rising(second)
  require every label in first { second.has(label) }
  require every label in second { first.has(label) }
  claim first == second
}
