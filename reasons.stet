// Finds a minimal set of a record's facts that guarantees the verdict of a group of scoring trees,
// whatever the other facts might be.

pub module

import ./models
import ./trees

pub type Tree = trees.Tree
pub type Split = trees.Split
pub type Field = models.Field
pub type Model = models.Model
pub type Verdict = models.Verdict
pub type ModelError = models.ModelError
pub type RecordError = models.RecordError

// A tree that gives every record the same score.
pub fn leaf(score: Int) -> Tree { :leaf(score) }

// A tree that scores a record by `left` if record[field] <= cut, and otherwise by `right`.
pub fn split(field: Int, cut: Int, take left: Tree, take right: Tree) -> Tree {
  :split(Split { field, cut, left, right })
}
