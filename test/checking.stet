// Checks and times reasons under models that are far too large to try every record, and reads
// refusals.

import random { Rng }
import reasons { Evidence, Field, Model, Range, Reason, Tree, explain }

// Checks every example, and samples the reason's corners.
pub fn check_by_sampling(model: Model, reason: Reason, edit rng: Rng) {
  for _ in 0..200 {
    corner = reason.ranges.map(range => random_corner(edit rng, range))
    if model.verdict(corner) != reason.verdict { panic("a reason isn't enough") }
  }

  check_examples(model, reason)
}

pub fn check_examples(model: Model, reason: Reason) {
  for fact in reason.facts {
    ends: List<Evidence?> = [fact.without, fact.below, fact.above, fact.missing?.against]
    for evidence in ends + fact.choices.map(choice => choice.against) {
      some(:flips(flip)) = evidence else continue
      var example = copy flip
      if model.verdict(example) == reason.verdict { panic("an example doesn't flip") }
      example[fact.field] = fact.value
      if not reason.matches(example) { panic("an example breaks another fact") }
    }
  }
}

fn random_corner(edit rng: Rng, range: Range) -> Int {
  at = rng.below(2 + range.also.size)
  if at < 2 { [range.low, range.high][at] } else { range.also[at - 2] }
}

// Explains a record with no limit and with 500 steps, and checks that neither keeps its caller
// waiting. Returns the reason with no limit.
pub fn prompt_reason(title: Str, model: Model, record: [Int]) -> Reason {
  _ = reason_in_time("{title}, 500 steps", model, record, 500)
  reason_in_time(title, model, record, none)
}

fn reason_in_time(title: Str, model: Model, record: [Int], max_steps: Size?) -> Reason {
  (reason, time) = timed_reason(model, record, max_steps)
  Console.print("{title}: {time.ms()} ms")
  if time > 10s { panic("{title} took {time}") }
  reason
}

pub fn timed_reason(model: Model, record: [Int], max_steps: Size?) -> (Reason, Duration) {
  start = Clock.monotonic()
  reason = explain(model, record, max_steps)
  (reason, Clock.monotonic() - start)
}

pub fn check_sentence(reason: Reason, expected: Str) {
  if "{reason}" != expected { panic("expected \"{expected}\", and got \"{reason}\"") }
}

// Checks a sentence that's too long to write out.
pub fn check_outline(reason: Reason, fact_count: Int, start: Str, end: Str) {
  sentence = "{reason}"
  if reason.facts.size != fact_count
      or not sentence.starts_with(start)
      or not sentence.ends_with(end) {
    panic("expected {fact_count} facts, \"{start} … {end}\", and got \"{sentence}\"")
  }
}

// The words that a model is refused with.
pub fn refusal(take fields: List<Field>, take trees: List<Tree>) -> Text {
  _ = Model.new(fields, trees, 1) catch error { return "{error}" }
  "accepted"
}
