// A region is a list with a range for each field. It stands for all the records whose values are in
// those ranges.

import ./trees { goes_left }

// It includes both ends.
pub data Range { low: Int, high: Int } where low <= high

internal fn Range.only(value: Int) -> Range { Range { low: value, high: value } }

internal fn Range.between(a: Int, b: Int) -> Range { Range { low: min(a, b), high: max(a, b) } }

internal fn Range.including(self, value: Int) -> Range {
  Range { low: min(@low, value), high: max(@high, value) }
}

internal fn Range.end(self, side: Side) -> Int {
  if side is :left { @low } else { @high }
}

// Lower values are on the left.
pub table Side | outward: Int {
  left         | -1
  right        | 1
}

// One side of a split: the field's value is at most the cut, or else it's above the cut.
pub data Condition { field: Int, cut: Int, side: Side }

pub fn Condition.opposite(self) -> Condition {
  Condition { ..self, side: if @side is :left { :right } else { :left } }
}

// Whether some record in the region meets the condition.
pub fn Condition.is_possible(self, region: [Range]) -> Bool {
  range = region[@field]
  if @side is :left { range.low <= @cut } else { range.high > @cut }
}

// Whether the region has records on both sides of the cut.
pub fn Condition.is_open(self, region: [Range]) -> Bool {
  region[@field].low <= @cut < region[@field].high
}

// Narrows a region to the records that meet a condition. Returns the field's previous range, for
// the caller to put back.
pub fn narrow(edit region: List<Range>, condition: Condition) -> Range {
  require condition.is_open(region)

  claim region.size == old region.size and is_within(region, old region)
  claim condition.is_settled(region)
  claim every other: Condition {
    if other.is_about(region) and other.is_possible(old region) and not other.clashes(condition) {
      other.is_possible(region)
    }
  }

  claim region.with_item_at(condition.field, result) == old region
  claim every record: List<Int> {
    contains(region, record) == (contains(old region, record) and condition.holds(record))
  }

  previous = region[condition.field]
  region[condition.field] = match condition.side {
    :left => Range { ..previous, high: condition.cut }
    :right => Range { ..previous, low: condition.cut + 1 }
  }

  previous
}

// The record in the region that's closest to the given one.
pub fn nearest(region: [Range], record: [Int]) -> List<Int> {
  claim contains(region, result)

  List.filled_by(region.size, field => record[field].clamp(region[field].low, region[field].high))
}

pub spec fn contains(region: [Range], record: [Int]) -> Bool {
  record.size == region.size
    and every field in 0..region.size { region[field].low <= record[field] <= region[field].high }
}

pub spec fn is_within(part: [Range], whole: [Range]) -> Bool {
  part.size == whole.size and every field in 0..part.size {
    whole[field].low <= part[field].low and part[field].high <= whole[field].high
  }
}

// It shrinks whenever the region is narrowed.
pub spec fn extent(region: [Range]) -> Int { region.sum(range => range.high - range.low) }

pub spec fn Condition.holds(self, record: [Int]) -> Bool {
  goes_left(record, @field, @cut) == (@side is :left)
}

pub spec fn Condition.is_about(self, region: [Range]) -> Bool { 0 <= @field < region.size }

// Whether every record in the region meets the condition.
pub spec fn Condition.is_settled(self, region: [Range]) -> Bool {
  range = region.get(@field) else return false
  if @side is :left { range.high <= @cut } else { range.low > @cut }
}

pub spec fn Condition.is_like(self, other: Condition) -> Bool {
  @field == other.field and @side == other.side
}

// Whether every value that meets this condition meets the other.
pub spec fn Condition.implies(self, other: Condition) -> Bool {
  @is_like(other) and if @side is :left { @cut <= other.cut } else { @cut >= other.cut }
}

// Whether no value meets both conditions.
pub spec fn Condition.clashes(self, other: Condition) -> Bool {
  @field == other.field
    and @side != other.side
    and if @side is :left { @cut <= other.cut } else { @cut >= other.cut }
}
