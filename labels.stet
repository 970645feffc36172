// A label is a value that has no order: the position of a choice, or the code for missing.

// A set of labels. The search copies these all the time, and most are empty, so copies share one
// list, and an empty set has none.
pub type Labels { rising: Frozen<List<Int>>? }
  claim if @rising is some(labels) { labels.size > 0 and is_rising(labels) }

pub fn Labels.empty() -> Labels { Labels { rising: none } }

pub fn Labels.of(take rising: List<Int>) -> Labels {
  proved require is_rising(rising)
  claim result.list() == old rising

  Labels { rising: if rising.is_empty() { none } else { Frozen.of(rising) } }
}

pub fn Labels.list(self) -> [Int] {
  claim is_rising(result)

  labels = @rising else return []
  labels.value
}

pub fn Labels.is_empty(self) -> Bool {
  claim result == @list().is_empty()

  @rising is none
}

pub fn Labels.has(self, label: Int) -> Bool {
  claim never panics
  claim result == @list().has(label)

  labels = @list()
  at = labels.partition_point(each => each < label)
  at < labels.size and labels[at] == label
}

pub fn Labels.overlaps(self, other: Labels) -> Bool {
  claim never panics
  claim result == any label in @list() { other.list().has(label) }

  @list().any(label => other.has(label))
}

pub fn Labels.has_all(self, other: Labels) -> Bool {
  claim never panics
  claim result == every label in other.list() { @list().has(label) }

  other.list().all(label => @has(label))
}

pub fn Labels.intersection(self, other: Labels) -> Labels {
  claim never panics
  claim result.list() == @list().filter(label => other.list().has(label))

  Labels.of(@list().filter(label => other.has(label)))
}

pub fn Labels.difference(self, other: Labels) -> Labels {
  claim never panics
  claim result.list() == @list().filter(label => not other.list().has(label))

  Labels.of(@list().filter(label => not other.has(label)))
}

pub spec fn is_rising(labels: [Int]) -> Bool {
  every j in 0..labels.size {
    every i in 0..j { labels[i] < labels[j] }
  }
}
