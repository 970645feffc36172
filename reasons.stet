// Finds a minimal set of a record's facts that guarantees the verdict of a group of scoring trees,
// whatever the other facts might be.

pub module

part promises, proofs/reasons

import ./facts { has_names, high_for, is_allowed, is_decided, knows_field, low_for, sentence_for }
import ./fields { is_whole }
import ./labels { is_rising }
import ./models { keeps_verdict }
import ./regions { Domain, Value, contains }
import ./search { OutOfSteps, Question }
import ./trees { score_of }
import ./widening { accounts_for, is_edge, is_in_reach, stretch, take_in_labels }

pub type Tree = trees.Tree
pub type Split = trees.Split
pub type Field = fields.Field
pub type Model = models.Model
pub type Verdict = models.Verdict
pub type ModelError = models.ModelError
pub type RecordError = models.RecordError
pub type Reason = facts.Reason
pub type Fact = facts.Fact
pub type Choice = facts.Choice
pub type Missing = facts.Missing
pub type Evidence = facts.Evidence
pub type Range = facts.Range

// A tree that gives every record the same score.
pub fn leaf(score: Int) -> Tree {
  claim never panics
  claim every point: List<Value> { score_of(result, point) == score }

  :leaf(score)
}

// A tree that scores a record by `left` if record[field] <= cut, and otherwise by `right`. A
// missing value goes right, whatever its code is, unless you say that it goes left.
pub fn split(
  field: Int,
  cut: Int,
  take left: Tree,
  take right: Tree,
  missing_goes_left: Bool = false,
) -> Tree {
  claim never panics
  claim every point: List<Value> {
    if point.get(field) is some(value) {
      score_of(result, point) == match value {
        :number(number) => score_of(if number <= cut { old left } else { old right }, point)
        :label(_) => score_of(if missing_goes_left { old left } else { old right }, point)
      }
    }
  }

  :split(Split { field, cut, left, right, missing_goes_left })
}

// A tree that scores a record by `left` if record[field] is one of these choices' positions, and
// otherwise by `right`.
pub fn among(field: Int, choices: [Int], take left: Tree, take right: Tree) -> Tree {
  claim never panics
  claim every point: List<Value> {
    if point.get(field) is some(:label(choice)) {
      score_of(result, point)
        == score_of(if choices.has(choice) { old left } else { old right }, point)
    }
  }

  :split(Split { field, cut: 0, left, right, choices: Set.of(choices) })
}

// Returns a record's verdict, and a minimal set of its facts that guarantees that verdict.
//
// A large model can take very long. With max_steps, each search gives up after that many steps. The
// reason still guarantees the verdict, but its evidence says :undecided where a search gave up.
pub fn explain(model: Model, record: [Int], max_steps: Size? = none) -> Reason fails RecordError {
  claim never panics except ["deep recursion"]
  claim terminates

  // Every possible record is explained, and gets the verdict that the trees give it.
  claim succeeds == model.allows(record)
  claim if succeeds { result.verdict == model.verdict_of(record) }
  claim if fails RecordError(error) { model.is_fault(record, error) }

  // Every possible record that has the stated facts gets the same verdict.
  claim if succeeds {
    every other: List<Int> {
      if model.allows(other) and has_facts(other, result.facts) {
        model.verdict_of(other) == result.verdict
      }
    }
  }

  // Those are exactly the records that the reason matches.
  claim if succeeds {
    every other: List<Int> {
      result.matches(other) == (model.allows(other) and has_facts(other, result.facts))
    }
  }

  // Each fact is true of the record, and no field has two.
  claim if succeeds {
    every fact in result.facts { is_true_of(fact, model, record) }
  }

  claim if succeeds { are_in_field_order(result.facts) }

  // A fact's name is its own field's, and no other's.
  claim if succeeds {
    every fact in result.facts { names_one_field(fact, model) }
  }

  // Each example of why a fact is necessary flips the verdict without it.
  claim if succeeds {
    every fact in result.facts { shows_need(fact, model, result) }
  }

  // Each range goes to its field's end, or up to an example that flips, or is marked undecided.
  claim if succeeds {
    every fact in result.facts { shows_ends(fact, model, result) }
  }

  // Each choice, and missing, is allowed, or has an example that flips, or is marked undecided.
  claim if succeeds {
    every fact in result.facts { shows_labels(fact, model, result) }
  }

  // Fields are freed, and then widened, in their order. So a field is never kept, and a range never
  // stops short, for the sake of a field that comes after it.
  claim if succeeds {
    every fact in result.facts { had_its_turn(fact, record, result) }
  }

  // So any other choice of fields that's enough, and leaves out one of these, has to use an earlier
  // field that this reason leaves out.
  claim if succeeds and max_steps is none {
    every rival: List<Int> {
      if settles_verdict(rival, model, record) {
        every fact in result.facts { rival.has(fact.field) or has_earlier(rival, fact, result) }
      }
    }
  }

  // Nothing is undecided unless the caller set a limit.
  claim if succeeds and max_steps is none {
    every fact in result.facts { is_decided(fact) }
  }

  // Nor is it unless a search gave up.
  claim if succeeds {
    (every fact in result.facts { is_decided(fact) }) or Question.find_flip failed _
  }

  // Every search has the caller's limit, which find_flip claims to keep to.
  claim before Question.find_flip(asked, _, _, _) { asked.max_steps == max_steps }

  // No model can multiply that limit by its number of cuts, by the size of its ranges, or by fields
  // that it doesn't use. A field takes one search to free, and at most 80 for each end, and one for
  // its code.
  claim Question.find_flip.calls.size
    <= 161 * model.asked_count(model.fields.size) + model.asked_labels(model.fields.size)

  // The printed sentence has every fact, leaves out only an end that's the field's own, rounds the
  // other ends to their units, and notes what's undecided.
  claim if succeeds { result.text() == sentence_for(result, model.fields) }

  // Whatever the units are, that sentence is true of the record, and every possible record that
  // fits it gets the same verdict.
  claim if succeeds { fits_sentence(record, result, model) }
  claim if succeeds {
    every other: List<Int> {
      if model.allows(other) and fits_sentence(other, result, model) {
        model.verdict_of(other) == result.verdict
      }
    }
  }

  question = Question.new(model, record, model.verdict(record), max_steps)

  // The region starts as just this record, and only grows to take in others with its verdict.
  var region = region_of(model, record)
  needs = free_fields(question, edit region)
  widened = widen_facts(question, needs, edit region)
  reason = Reason { verdict: question.verdict, facts: widened, ranges: ranges_of(model, widened) }
  prove every fact in reason.facts {
    knows_field(fact, model.fields)
      and shows_ends(fact, model, reason)
      and shows_labels(fact, model, reason)
  } by {
    is_shown(question, reason, region, fact)
  }

  reason
}

fn region_of(model: Model, record: [Int]) -> List<Domain> {
  proved require model.allows(record)
  claim never panics
  claim model.encloses(result) and contains(result, record)
  claim every field, domain in result { domain.is_only(record[field]) }

  var region = List<Domain>()
  region.reserve(record.size)
  for at, field in model.fields { region.push(field.only(record[at])) }
  region
}

// What the facts allow for each field.
fn ranges_of(model: Model, stated: [Fact]) -> List<Range> {
  proved require are_in_field_order(stated)
  proved require every fact in stated {
    0 <= fact.field < model.fields.size and fact.low <= fact.high
  }

  claim never panics
  claim result.size == model.fields.size
  claim every fact in stated { is_range_of(result[fact.field], fact) }
  claim every field, range in result {
    is_whole_range(range, model.fields[field]) or any fact in stated { fact.field == field }
  }

  var ranges = model.fields.map(field => whole_range(field))
  for fact in stated { ranges[fact.field] = fact.range() }
  ranges
}

fn whole_range(field: Field) -> Range {
  proved require field.is_sound()
  claim is_whole_range(result, field)

  Range {
    low: field.low,
    high: field.high,
    also: if field.missing is some(code) { [code] } else { [] },
  }
}

// Tries to free each field in turn. Returns why each one is needed, or none for one that was freed.
fn free_fields(question: Question, edit region: List<Domain>) -> List<Evidence?> {
  proved require is_freed(question, [], region)
  claim result.size == region.size and is_freed(question, result, region)
  claim every field, need in result { need is none or question.model.asks_about(field) }
  claim Question.find_flip.calls.size <= question.model.asked_count(region.size)
  claim not result.has(:undecided) or Question.find_flip failed _

  asked = question.asked_fields()
  var needs = List<Evidence?>(), slot = 0
  for field in 0..question.record.size {
    invariant needs.size == field and is_freed(question, needs, region)
    invariant Question.find_flip.calls.size <= question.model.asked_count(field)
    invariant is_next_slot(question.model, asked, slot, field)

    // Without this step, the proof that the region stays freed is slow and unsteady.
    proof passes_field(question.model, asked, slot, field)
    if asked.get(slot) == field {
      needs.push(try_to_free(question, edit region, field))
      slot += 1
    } else {
      free_unasked(question, edit region, field)
      needs.push(none)
    }
  }

  needs
}

// A field that no tree asks about can't change the verdict, so it's freed with no search.
fn free_unasked(question: Question, edit region: List<Domain>, field: Int) {
  proved require is_enough(question, region)
  proved require 0 <= field < region.size and not question.model.asks_about(field)
  claim region == (old region).with_item_at(field, region[field])
    and is_whole(region[field], question.model.fields[field])
  claim question.is_safe(region)

  spec before = region
  region[field] = question.model.fields[field].domain()
  prove every record: List<Int> {
    if contains(region, record) { question.model.verdict_of(record) == question.verdict }
  } by {
    // With this field put back, the record is one that's known to be safe.
    prove contains(before, record.with_item_at(field, question.record[field]))
    keeps_verdict(question.model, record, field, question.record[field])
  }
}

// Gives a field all its values if that lets in no flip. Otherwise it returns what's in the way.
fn try_to_free(question: Question, edit region: List<Domain>, field: Int) -> Evidence? {
  proved require question.model.encloses(region) and 0 <= field < region.size
  proved require question.record.size == region.size
  claim question.model.encloses(region)

  whole = question.model.fields[field].domain()
  found = question.find_flip(region, field, whole) catch OutOfSteps {} { return :undecided }
  if found is some(flip) { return :flips(flip) }
  region[field] = whole
  none
}

// Widens each field that's needed in turn, and returns their facts.
fn widen_facts(question: Question, needs: [Evidence?], edit region: List<Domain>) -> List<Fact> {
  proved require needs.size == region.size and is_freed(question, needs, region)
  proved require every field, need in needs { need is none or question.model.asks_about(field) }
  claim is_widened(question, needs, needs.size, result, region)
  claim Question.find_flip.calls.size
    <= 160 * question.model.asked_count(needs.size) + question.model.asked_labels(needs.size)
  claim (every fact in result { is_decided(fact) })
    or needs.has(:undecided)
    or Question.find_flip failed _

  var widened = List<Fact>()
  for field, need in needs {
    invariant every later in field..needs.size {
      if needs[later] is some(evidence) { is_in_reach(question, region, later, evidence) }
    }

    // The earlier facts stay finished as this one is widened.
    invariant is_widened(question, needs, field, widened, region)
    invariant Question.find_flip.calls.size
      <= 160 * question.model.asked_count(field) + question.model.asked_labels(field)

    without = need else continue
    spec before = region

    // explain's limit on searches has to hold partway through a field too.
    proof is_counted(question.model, field)
    fact = widen_fact(question, edit region, field, without)
    proof is_found_early(question, needs, field, widened, before, region, fact)
    prove every earlier in widened { is_finished(question, needs, earlier, region) } by {
      stays_grounded(question, earlier, before, region)
    }

    prove if fact.allows_all() { is_whole(region[field], question.model.fields[field]) } by {
      is_all_allowed(question, fact, region)
    }

    // An undecided fact has turned out not to be needed if it took in all of its field.
    if not fact.allows_all() { widened.push(fact) }
  }

  widened
}

fn widen_fact(
  question: Question,
  edit region: List<Domain>,
  field: Int,
  without: Evidence,
) -> Fact {
  proved require is_enough(question, region) and 0 <= field < region.size
  proved require region[field].is_only(question.record[field])
  proved require is_in_reach(question, region, field, without)
  claim never panics except ["deep recursion"]
  claim is_enough(question, region) and regions.is_within(old region, region)
  claim region == (old region).with_item_at(field, region[field])
  claim result.field == field
    and result.without == without
    and is_grounded(question, result, region)
  claim Question.find_flip.calls.size <= 160 + question.model.fields[field].label_count()
  claim is_decided(result) or without is :undecided or Question.find_flip failed _

  whole = question.model.fields[field]
  value = question.record[field]
  var fact = Fact {
    field,
    name: whole.name,
    value,
    low: value,
    high: value,
    without,
    below: none,
    above: none,
    unit: whole.unit,
  }

  if region[field].has_numbers() {
    fact.below = stretch(question, edit region, field, :left)
    fact.above = stretch(question, edit region, field, :right)
    (fact.low, fact.high) = (region[field].low, region[field].high)
  }

  obstacles = take_in_labels(question, edit region, field, without)
  if whole.missing is some(code) { fact.missing = Missing { code, against: obstacles[0] } }
  if whole.choices is some(names) {
    fact.choices =
      List.filled_by(names.size, at => Choice { name: names[at], against: obstacles[at] })
  }

  fact
}
