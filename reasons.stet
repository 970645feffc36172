// Finds a minimal set of a record's facts that guarantees the verdict of a group of scoring trees,
// whatever the other facts might be.

pub module

import ./explanations
import ./facts
import ./models
import ./regions
import ./trees

pub type Evidence = facts.Evidence

pub type Tree = trees.Tree
pub type Split = trees.Split
pub type Field = models.Field
pub type Model = models.Model
pub type Verdict = models.Verdict
pub type ModelError = models.ModelError
pub type RecordError = models.RecordError
pub type Reason = facts.Reason
pub type Fact = facts.Fact
pub type Range = regions.Range

// A tree that gives every record the same score.
pub fn leaf(score: Int) -> Tree { :leaf(score) }

// A tree that scores a record by `left` if record[field] <= cut, and otherwise by `right`.
pub fn split(field: Int, cut: Int, take left: Tree, take right: Tree) -> Tree {
  :split(Split { field, cut, left, right })
}

// Returns a record's verdict, and a minimal set of its facts that guarantees that verdict.
//
// A large model can take very long. With max_steps, each search gives up after that many steps. The
// reason still guarantees the verdict, but its evidence says :undecided where a search gave up.
pub fn explain(model: Model, record: [Int], max_steps: Size? = none) -> Reason fails RecordError {
  explanations.explain(model, record, max_steps)
}
