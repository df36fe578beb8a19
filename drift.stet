// Keeps a series of replays quick. Nothing here changes an answer, only the time that calls take.
//
// Comparing two trees skips the nodes that they share, and visits the rest. A replay edits the
// current tree, so each change that it makes puts the target's pieces in new nodes. In a series of
// undos or redos, each target is the next source, and every later replay has to visit those nodes,
// though they hold just what its source does. That build-up is drift.
//
// Rebuilding a replay's result from the target's nodes clears the drift. The only new nodes that
// are left are those of the changes that were kept, which are the current side's.

import ./changes
import ./pieces { Tree, ids, size_of }

// How many times more changes one replay has to make than it keeps, for its own drift to be worth
// clearing. Rebuilding takes about as long as the replay did. So a merge of two branches of about
// the same size would take twice as long, and leave about as many new nodes as before. The exact
// number only has to be far enough above 1 to leave such merges alone.
const lopsided_ratio = 4

// Whether a replay's result has more drift than rebuilding would leave. Drift isn't measured: each
// replay since the source was saved is taken to have left one change's worth.
pub fn is_worth_clearing(replays_since: Int, changes_made: Size, changes_kept: Size) -> Bool {
  replays_since > changes_kept or changes_made > lopsided_ratio * changes_kept
}

// The same sequence as `tree`, made of the nodes of `base` wherever the two have the same elements.
pub fn rebuilt_on(base: Tree, tree: Tree) -> Tree {
  claim ids(result) == ids(tree)

  var rebuilt = base
  report = changes.between(base, tree)
  for index, change in report {
    spec in_base = if index == 0 { 0 } else { report[index - 1].before.end }
    spec in_tree = if index == 0 { 0 } else { report[index - 1].after.end }

    invariant ids(rebuilt) == ids(tree)[..in_tree] + ids(base)[in_base..]

    proof changes.each_change(ids(base), ids(tree), report, size_of(base), size_of(tree), index)
    at = change.after.start
    added = pieces.slice(tree, at, change.after.end)
    rebuilt = pieces.splice(rebuilt, at, at + change.before.size(), added)
  }

  rebuilt
}
