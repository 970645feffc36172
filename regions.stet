// A region is a list with a domain for each of a record's fields, or in a search, for each slot. It
// stands for all the records whose values are in those domains.
//
// A search's claims are about points, which are records whose values say whether they're numbers or
// labels. So the search needn't know which code or choices a field has.

import ./labels { Labels }

pub type Value = number(Int) | label(Int)

// The numbers from low to high, including both, and the labels. It may lack either, but not both.
pub data Domain { low: Int, high: Int, labels: Labels } where low <= high or not labels.is_empty()

pub fn Domain.only(number: Int) -> Domain { Domain.between(number, number) }

pub fn Domain.between(a: Int, b: Int) -> Domain {
  Domain { low: min(a, b), high: max(a, b), labels: Labels.empty() }
}

pub fn Domain.of_labels(take labels: Labels) -> Domain {
  proved require not labels.is_empty()

  Domain { low: 1, high: 0, labels }
}

pub fn Domain.has_numbers(self) -> Bool { @low <= @high }

pub fn Domain.including(self, number: Int) -> Domain {
  proved require @has_numbers()

  Domain { ..self, low: min(@low, number), high: max(@high, number) }
}

pub fn Domain.end(self, side: Side) -> Int {
  if side is :left { @low } else { @high }
}

// Lower values are on the left.
pub table Side | outward: Int {
  left         | -1
  right        | 1
}

// One side of a split in a plan's tree. A number meets it by being at most the cut, or else above
// the cut. A label meets it by being one of these.
pub data Condition { slot: Int, cut: Int, side: Side, labels: Labels = Labels.empty() }

// The condition that the rest of the region meets.
pub fn Condition.opposite(self, region: [Domain]) -> Condition {
  proved require @is_about(region)

  side: Side = if @side is :left { :right } else { :left }
  Condition { slot: @slot, cut: @cut, side, labels: region[@slot].labels.difference(@labels) }
}

// Whether one of the domain's numbers meets the condition.
pub fn Condition.takes_numbers(self, domain: Domain) -> Bool {
  (if @side is :left { domain.low <= @cut } else { domain.high > @cut }) and domain.has_numbers()
}

// Whether the domain has numbers on both sides of the cut.
pub fn Condition.divides_numbers(self, domain: Domain) -> Bool { domain.low <= @cut < domain.high }

// Whether some record in the region meets the condition.
pub inline fn Condition.is_possible(self, region: [Domain]) -> Bool {
  domain = region[@slot]
  @takes_numbers(domain) or domain.labels.overlaps(@labels)
}

// Whether some records in the region meet the condition, and some don't.
pub inline fn Condition.is_open(self, region: [Domain]) -> Bool {
  domain = region[@slot]
  @divides_numbers(domain) or (not domain.labels.is_empty() and @divides(domain))
}

pub fn Condition.divides(self, domain: Domain) -> Bool {
  if @divides_numbers(domain) { return true }
  if @takes_numbers(domain) { return not @labels.has_all(domain.labels) }
  @labels.overlaps(domain.labels) and (domain.has_numbers() or not @labels.has_all(domain.labels))
}

// Narrows a region to the records that meet a condition.
pub inline fn narrow(edit region: List<Domain>, condition: Condition) {
  proved require condition.is_about(region) and condition.is_open(region)

  claim region.size == old region.size and is_within(region, old region)
  claim condition.is_settled(region)
  claim region == (old region).with_item_at(condition.slot, region[condition.slot])
  claim every point: List<Value> {
    covers(region, point) == (covers(old region, point) and condition.holds(point))
  }

  previous = region[condition.slot]
  labels = previous.labels.intersection(condition.labels)
  region[condition.slot] = match condition.side {
    _ if not condition.takes_numbers(previous) => Domain.of_labels(labels)
    :left => Domain { low: previous.low, high: min(previous.high, condition.cut), labels }
    :right => Domain { low: max(previous.low, condition.cut + 1), high: previous.high, labels }
  }
}

// The record in the region that's closest to the given one.
pub fn nearest(region: [Domain], record: [Int]) -> List<Int> {
  claim contains(region, result)

  List.filled_by(region.size, at => region[at].nearest(record[at]))
}

pub fn Domain.nearest(self, value: Int) -> Int {
  if @labels.has(value) { return value }
  if @has_numbers() { value.clamp(@low, @high) } else { @labels.list()[0] }
}

pub spec fn Domain.has(self, value: Int) -> Bool {
  @low <= value <= @high or @labels.list().has(value)
}

// Whether it has no other value.
pub spec fn Domain.is_only(self, value: Int) -> Bool {
  if @low <= @high {
    @low == value and @high == value and @labels.list().is_empty()
  } else {
    every label in @labels.list() { label == value }
  }
}

pub spec fn Domain.covers(self, value: Value) -> Bool {
  match value {
    :number(number) => @low <= number <= @high
    :label(label) => @labels.list().has(label)
  }
}

// One of the domain's values.
pub spec fn Domain.sample(self) -> Value {
  claim @covers(result)

  if @labels.list().first() is some(label) { :label(label) } else { :number(@low) }
}

pub spec fn Domain.is_within(self, whole: Domain) -> Bool {
  (@low > @high or (whole.low <= @low and @high <= whole.high))
    and every label in @labels.list() { whole.labels.list().has(label) }
}

pub spec fn contains(region: [Domain], record: [Int]) -> Bool {
  record.size == region.size and every at in 0..region.size { region[at].has(record[at]) }
}

pub spec fn covers(region: [Domain], point: [Value]) -> Bool {
  point.size == region.size and every at in 0..region.size { region[at].covers(point[at]) }
}

pub spec fn is_within(part: [Domain], whole: [Domain]) -> Bool {
  part.size == whole.size and every at in 0..part.size { part[at].is_within(whole[at]) }
}

// It shrinks whenever the region is narrowed.
pub spec fn extent(region: [Domain]) -> Int {
  region.sum(domain => max(domain.high - domain.low + 1, 0) + domain.labels.list().size)
}

pub spec fn Condition.holds(self, point: [Value]) -> Bool {
  value = point.get(@slot) else return false
  match value {
    :number(number) => (number <= @cut) == (@side is :left)
    :label(label) => @labels.list().has(label)
  }
}

// Whether one of the domain's values meets the condition.
pub spec fn Condition.is_met_in(self, domain: Domain) -> Bool {
  @takes_numbers(domain) or any label in @labels.list() { domain.labels.list().has(label) }
}

pub spec fn Condition.is_about(self, region: [Domain]) -> Bool { 0 <= @slot < region.size }

// Whether every record in the region meets the condition.
pub spec fn Condition.is_settled(self, region: [Domain]) -> Bool {
  domain = region.get(@slot) else return false
  (domain.low > domain.high or if @side is :left { domain.high <= @cut } else { domain.low > @cut })
    and every label in domain.labels.list() { @labels.list().has(label) }
}

pub spec fn Condition.is_like(self, other: Condition) -> Bool {
  @slot == other.slot and @side == other.side
}

// Whether every value that meets this condition meets the other.
pub spec fn Condition.implies(self, other: Condition) -> Bool {
  @is_like(other)
    and (if @side is :left { @cut <= other.cut } else { @cut >= other.cut })
    and every label in @labels.list() { other.labels.list().has(label) }
}

// Whether no value meets both conditions.
pub spec fn Condition.clashes(self, other: Condition) -> Bool {
  @slot == other.slot
    and @side != other.side
    and (if @side is :left { @cut <= other.cut } else { @cut >= other.cut })
    and every label in @labels.list() { not other.labels.list().has(label) }
}
