// Why a replay stays in range, and keeps its elements in order.
//
// Between two groups there's always an element that all three sequences have. A group becomes some
// of one side's elements there, so those belong between the same two neighbours in the result.
part of merge

// Where the unchanged stretch after a side's last change ends, in the source.
spec fn Side.unchanged_end(self) -> Int { min(@next_start(), size_of(@source)) }

// Whether `position` can convert this position of the source.
spec fn Side.is_at(self, in_source: Int) -> Bool {
  @last().before.end <= in_source <= @unchanged_end()
}

// How far this side's positions are from the source's, after its last change.
spec fn Side.shift(self) -> Int { @last().after.end - @last().before.end }

// Where the changes that have been taken end, in the source.
spec fn reached(target: Side, current: Side) -> Int {
  max(target.last().before.end, current.last().before.end)
}

// No change that has been taken touches one that hasn't.
spec fn are_between_groups(target: Side, current: Side) -> Bool {
  target.source == current.source
    and (target.taken + current.taken == 0
      or reached(target, current) < min(target.next_start(), current.next_start()))
}

// Since it was `earlier`, the side has read one group, which has this span in the source.
spec fn Side.has_read(self, earlier: Side, in_source: Span, part: Part) -> Bool {
  @source == earlier.source
    and @tree == earlier.tree
    and part.span.start == in_source.start + earlier.shift()
    and part.span.end == in_source.end + @shift()
    and part.span.end <= size_of(@tree)
    and part.added == @added
}

// What a side's report says of its next change, and of the stretch before it.
proof fn read_report(side: Side) {
  spec (start, end) = (side.last().before.end, side.unchanged_end())

  claim start <= end and end + side.shift() <= size_of(side.tree)
  claim ids(side.source)[start..end] == ids(side.tree)[start + side.shift()..end + side.shift()]
  claim if side.has_more() {
    next = side.report[side.taken]
    next.after.start == next.before.start + side.shift()
      and next.before.end <= size_of(side.source)
      and next.after.end <= size_of(side.tree)
  } else {
    size_of(side.tree) == end + side.shift()
  }

  (before, after) = (ids(side.source), ids(side.tree))
  if side.has_more() {
    changes.each_change(before, after, side.report, before.size, after.size, side.taken)
  }
}

spec fn Side.is_exact(self) -> Bool { changes.is_exact(ids(@source), ids(@tree), @report) }

spec fn are_exact(one: Side, other: Side) -> Bool { one.is_exact() and other.is_exact() }

spec fn without(list: [Id], unwanted: [Id]) -> [Id] { list.filter(id => not unwanted.has(id)) }

spec fn none_in_both(list: [Id], one: Tree, other: Tree) -> Bool {
  every id in list { not (ids(one).has(id) and ids(other).has(id)) }
}

// From the group's start to this position of the source, `added` has the side's new elements, and
// the other side has removed the rest.
spec fn Side.has_collected(self, other: Tree, until: Int) -> Bool {
  end = until + @shift()
  @start <= end <= size_of(@tree)
    and ids(@added) == without(ids(@tree)[@start..end], ids(@source))
    and none_in_both(ids(@tree)[@start..end], @source, other)
}

spec fn is_group_so_far(one: Side, other: Side, start: Int) -> Bool {
  end = max(start, reached(one, other))
  one.source == other.source
    and 0 <= start <= end <= size_of(one.source)
    and none_in_both(ids(one.source)[start..end], one.tree, other.tree)
    and one.has_collected(other.tree, max(start, one.last().before.end))
    and other.has_collected(one.tree, max(start, other.last().before.end))
}

proof fn collect_unchanged(side: Side, other: Side, start: Int, until: Int) {
  require is_group_so_far(side, other, start), side.is_at(until)
  require start <= until <= max(start, reached(side, other))
  claim side.has_collected(other.tree, until)

  read_report(side)
  at = max(start, side.last().before.end)
  (own, unchanged) = (ids(side.tree), ids(side.source)[at..until])
  prove own[side.start..until + side.shift()] == own[side.start..at + side.shift()] + unchanged
  prove every id in unchanged { ids(side.source).has(id) and own.has(id) }
  prove none_in_both(unchanged, side.source, other.tree)
  prove without(unchanged, ids(side.source)).size == 0
}

proof fn group_grows(earlier: Side, side: Side, other: Side, start: Int) {
  require is_group_so_far(earlier, other, start), earlier.is_exact(), earlier.has_more()
  require start <= earlier.next_start() <= max(start, reached(earlier, other))
  require side.source == earlier.source, side.tree == earlier.tree, side.start == earlier.start
  require side.last() == earlier.report[earlier.taken], side.last().after.end <= size_of(side.tree)
  require ids(side.added) == ids(earlier.added) + within(ids(side.tree), side.last().after)
  claim is_group_so_far(side, other, start)

  read_report(earlier)
  change = side.last()
  collect_unchanged(earlier, other, start, change.before.start)
  (source, own) = (ids(side.source), ids(side.tree))
  added = within(own, change.after)
  prove change.avoids_shared(source, own)
  prove every id in added { not source.has(id) }
  prove every i in change.before.start..change.before.end { not own.has(source[i]) }
  prove own[side.start..change.after.end] == own[side.start..change.after.start] + added
  prove without(added, source) == added
  prove side.has_collected(other.tree, change.before.end)
}

spec fn within(list: [Id], span: Span) -> [Id] {
  require span.end <= list.size

  list[span.start..span.end]
}

// On each side of the two spans, the lists either have the same element or both end.
spec fn is_fenced(a: [Id], in_a: Span, b: [Id], in_b: Span) -> Bool {
  in_a.end <= a.size
    and in_b.end <= b.size
    and a.get(in_a.start - 1) == b.get(in_b.start - 1)
    and a.get(in_a.end) == b.get(in_b.end)
}

proof fn without_follows(list: [Id], unwanted: [Id], order: [Id]) {
  require follows(list, order)
  decreases list.size
  claim follows(without(list, unwanted), order)

  if list.last() is some(last) {
    rest = list[..list.size - 1]
    without_follows(rest, unwanted, order)
    prove list == rest + [last]
    prove every id in without(rest, unwanted) {
      identity.rank(order, id) < identity.rank(order, last)
    }
  }
}

proof fn part_follows(part: Part, source: Tree, tree: Tree, order: [Id]) {
  require follows(ids(tree), order), part.span.end <= size_of(tree)
  require ids(part.added) == without(within(ids(tree), part.span), ids(source))
  claim follows(within(ids(tree), part.span), order) and follows(ids(part.added), order)
  claim every id in ids(part.added) { within(ids(tree), part.span).has(id) }

  without_follows(within(ids(tree), part.span), ids(source), order)
}

proof fn splice_follows(
  merged: [Id],
  at: Int,
  elements: [Id],
  target: [Id],
  in_target: Span,
  current: [Id],
  in_current: Span,
  order: [Id],
) {
  require follows(merged, order),
    follows(elements, order),
    follows(target, order),
    follows(current, order)
  require is_fenced(target, in_target, current, in_current)
  require every id in elements {
    within(target, in_target).has(id) or within(current, in_current).has(id)
  }

  require 0 <= at <= merged.size, merged[at..] == current[in_current.start..]
  require at == 0 or (in_current.start > 0 and merged[at - 1] == current[in_current.start - 1])
  claim follows(merged[..at] + elements + merged[at + in_current.size()..], order)

  end = at + in_current.size()
  if at > 0 {
    prove every id in elements {
      identity.rank(order, merged[at - 1]) < identity.rank(order, id)
    }
  }

  if end < merged.size {
    prove merged[end] == current[in_current.end]
    prove every id in elements { identity.rank(order, id) < identity.rank(order, merged[end]) }
  }
}
