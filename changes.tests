test "comparing across one edit matches whole subtrees, and not each piece" {
  var tree: Tree = none
  for i in 0..2000 {
    tree = pieces.splice(tree, 3 * i, 3 * i, pieces.from_addresses(4 * i, 4 * i + 3))
  }

  for at in 0..6000 by 100 {
    edited = pieces.splice(tree, at, at + 1, none)
    expect kept_runs(tree, edited).size <= 6 * pieces.height_of(tree)
    expect between(tree, edited)
      == [Change { before: Span { start: at, end: at + 1 }, after: Span { start: at, end: at } }]
  }
}
