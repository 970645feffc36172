test "an urgent dispute outranks any heat, and a tie outranks nothing" {
  rising: List<Priority> = [:heat(0.0), :heat(1.0), :heat(F64.max_value()), :urgent]
  for at, priority in rising {
    for other_at, other in rising { expect priority.outranks(other) == (at > other_at) }
  }
}
