// Why a replay stays in range.
part of merge

// Where the unchanged stretch after a side's last change ends, in the source.
spec fn Side.unchanged_end(self) -> Int { min(@next_start(), size_of(@source)) }

// Whether `position` can convert this position of the source.
spec fn Side.is_at(self, in_source: Int) -> Bool {
  @last().before.end <= in_source <= @unchanged_end()
}

// How far this side's positions are from the source's, after its last change.
spec fn Side.shift(self) -> Int { @last().after.end - @last().before.end }

// Where the changes that have been taken end, in the source.
spec fn reached(target: Side, current: Side) -> Int {
  max(target.last().before.end, current.last().before.end)
}

// No change that has been taken touches one that hasn't.
spec fn are_between_groups(target: Side, current: Side) -> Bool {
  target.source == current.source
    and (target.taken + current.taken == 0
      or reached(target, current) < min(target.next_start(), current.next_start()))
}

// Since it was `earlier`, the side has read one group, which has this span in the source.
spec fn Side.has_read(self, earlier: Side, in_source: Span, part: Part) -> Bool {
  @source == earlier.source
    and @tree == earlier.tree
    and part.span.start == in_source.start + earlier.shift()
    and part.span.end == in_source.end + @shift()
    and part.span.end <= size_of(@tree)
    and part.added == @added
}

// What a side's report says of its next change, and of the stretch before it.
proof fn read_report(side: Side) {
  spec (start, end) = (side.last().before.end, side.unchanged_end())

  claim start <= end and end + side.shift() <= size_of(side.tree)
  claim ids(side.source)[start..end] == ids(side.tree)[start + side.shift()..end + side.shift()]
  claim if side.has_more() {
    next = side.report[side.taken]
    next.after.start == next.before.start + side.shift()
      and next.before.end <= size_of(side.source)
      and next.after.end <= size_of(side.tree)
  } else {
    size_of(side.tree) == end + side.shift()
  }

  (before, after) = (ids(side.source), ids(side.tree))
  if side.has_more() {
    changes.each_change(before, after, side.report, before.size, after.size, side.taken)
  }
}
