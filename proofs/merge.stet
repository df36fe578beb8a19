// Why a replay stays in range, keeps its elements in order, and ends with the right ones.
//
// Between two groups there's always an element that all three sequences have. A group becomes some
// of one side's elements there, so those belong between the same two neighbours in the result.
part of merge

// Where the unchanged stretch after a side's last change ends, in the source.
spec fn Side.unchanged_end(self) -> Int { min(@next_start(), size_of(@source)) }

// Whether `position` can convert this position of the source.
spec fn Side.is_at(self, in_source: Int) -> Bool {
  @last().before.end <= in_source <= @unchanged_end()
}

// How far this side's positions are from the source's, after its last change.
spec fn Side.shift(self) -> Int { @last().after.end - @last().before.end }

spec fn Sides.three(self) -> Three { three_of(@target.source, @target.tree, @current.tree) }

// Whether either side has taken a change yet.
spec fn Sides.have_taken_any(self) -> Bool { @target.taken > 0 or @current.taken > 0 }

// Where the changes that have been taken end, in the source.
spec fn reached(one: Side, other: Side) -> Int {
  max(one.last().before.end, other.last().before.end)
}

// No change that has been taken touches one that hasn't.
spec fn Sides.are_between_groups(self) -> Bool {
  not @have_taken_any() or reached(@target, @current) < @next_start()
}

// A group has been opened, and the changes that have been taken into it cover this span of the
// source. Until its first is taken, the span is empty, and is where that change starts.
spec fn Sides.are_in_group(self, span: Span) -> Bool {
  has_first_change = @have_taken_any() and span.start <= reached(@target, @current)
  span.end == max(span.start, reached(@target, @current))
    and span.end <= size_of(@target.source)
    and span.start <= @next_start()
    and (has_first_change or span.start == @next_start())
    and @target.has_opened(span.start)
    and @current.has_opened(span.start)
    and (not @are_exact() or is_group_so_far(@target, @current, span.start))
}

// For a group that starts here in the source, this side's part starts no later than it has read to.
spec fn Side.has_opened(self, source_start: Int) -> Bool {
  @start <= max(source_start, @last().before.end) + @shift()
}

// Since they were `earlier`, the sides have read just this group, which touches none before it.
spec fn Sides.have_read(self, earlier: Sides, group: Group) -> Bool {
  reached(earlier.target, earlier.current) <= group.source.start
    and group.source.end == reached(@target, @current)
    and group.source.end <= size_of(@target.source)
    and @target.has_read(earlier.target, group.source, group.target)
    and @current.has_read(earlier.current, group.source, group.current)
    and (not earlier.have_taken_any() or earlier.done().current < group.current.span.start)
}

// Since it was `earlier`, the side has read one group, which has this span in the source.
spec fn Side.has_read(self, earlier: Side, in_source: Span, part: Part) -> Bool {
  @source == earlier.source
    and @tree == earlier.tree
    and part.span.start == in_source.start + earlier.shift()
    and part.span.end == in_source.end + @shift()
    and part.span.end <= size_of(@tree)
    and part.added == @added
}

// The tree has the source's elements from the last change that was taken to the next, and that one
// is in range. If there's no next one, the two are the same to their ends.
spec fn agree_until_next(source: Tree, tree: Tree, report: [Change], taken: Int) -> Bool {
  require 0 <= taken <= report.size

  last = if taken > 0 { report[taken - 1] } else { no_change }
  next = report.get(taken)
  source_end = next?.before.start else size_of(source)
  tree_end = next?.after.start else size_of(tree)
  last.before.end <= source_end <= (next?.before.end else source_end) <= size_of(source)
    and last.after.end <= tree_end <= (next?.after.end else tree_end) <= size_of(tree)
    and source_end - last.before.end == tree_end - last.after.end
    and ids(source)[last.before.end..source_end] == ids(tree)[last.after.end..tree_end]
}

// That's true at every point in a report.
proof fn read_report(source: Tree, tree: Tree, report: [Change], taken: Int) {
  require changes.is_report(ids(source), ids(tree), report), 0 <= taken <= report.size
  claim agree_until_next(source, tree, report, taken)

  if taken < report.size {
    changes.each_change(ids(source), ids(tree), report, size_of(source), size_of(tree), taken)
  }
}

spec fn Side.is_exact(self) -> Bool { changes.is_exact(ids(@source), ids(@tree), @report) }

spec fn Sides.are_exact(self) -> Bool { @target.is_exact() and @current.is_exact() }

spec fn without(list: [Id], unwanted: [Id]) -> [Id] { list.filter(id => not unwanted.has(id)) }

spec fn none_in_both(list: [Id], one: Tree, other: Tree) -> Bool {
  every id in list { not (ids(one).has(id) and ids(other).has(id)) }
}

// From the group's start to this position of the source, `added` has the side's new elements, and
// the other side has removed the rest.
spec fn Side.has_collected(self, other: Tree, until: Int) -> Bool {
  end = until + @shift()
  @start <= end <= size_of(@tree)
    and ids(@added) == without(ids(@tree)[@start..end], ids(@source))
    and none_in_both(ids(@tree)[@start..end], @source, other)
}

spec fn is_group_so_far(one: Side, other: Side, start: Int) -> Bool {
  end = max(start, reached(one, other))
  one.source == other.source
    and 0 <= start <= end <= size_of(one.source)
    and none_in_both(ids(one.source)[start..end], one.tree, other.tree)
    and one.has_collected(other.tree, max(start, one.last().before.end))
    and other.has_collected(one.tree, max(start, other.last().before.end))
}

// What one side leaves unchanged inside a group, the other has removed.
proof fn collect_unchanged(side: Side, other: Side, start: Int, until: Int) {
  require is_group_so_far(side, other, start), side.is_at(until)
  require start <= until <= max(start, reached(side, other))
  claim side.has_collected(other.tree, until)

  at = max(start, side.last().before.end)
  (own, unchanged) = (ids(side.tree), ids(side.source)[at..until])
  prove own[side.start..until + side.shift()] == own[side.start..at + side.shift()] + unchanged
  prove every id in unchanged { ids(side.source).has(id) and own.has(id) }
  prove none_in_both(unchanged, side.source, other.tree)
}

// `side` is `earlier` once it has taken its next change.
proof fn group_grows(earlier: Side, side: Side, other: Side, start: Int) {
  require is_group_so_far(earlier, other, start), earlier.is_exact(), earlier.has_more()
  require start <= earlier.next_start() <= max(start, reached(earlier, other))
  require side.source == earlier.source, side.tree == earlier.tree, side.start == earlier.start
  require side.last() == earlier.report[earlier.taken], side.last().after.end <= size_of(side.tree)
  require ids(side.added) == ids(earlier.added) + within(ids(side.tree), side.last().after)
  claim is_group_so_far(side, other, start)

  change = side.last()
  collect_unchanged(earlier, other, start, change.before.start)
  (source, own) = (ids(side.source), ids(side.tree))
  added = within(own, change.after)
  prove every id in added { not source.has(id) }
  prove every i in change.before.start..change.before.end { not own.has(source[i]) }
  prove without(added, source) == added
  prove side.has_collected(other.tree, change.before.end)
}

// Each side's part runs on to the group's end, past its own last change.
proof fn group_ends(sides: Sides, span: Span) {
  require sides.are_in_group(span), sides.are_exact(), span.end < sides.next_start()
  claim sides.target.has_collected(sides.current.tree, span.end)
  claim sides.current.has_collected(sides.target.tree, span.end)

  collect_unchanged(sides.target, sides.current, span.start, span.end)
  collect_unchanged(sides.current, sides.target, span.start, span.end)
}

spec fn within(list: [Id], span: Span) -> [Id] {
  require span.end <= list.size

  list[span.start..span.end]
}

// On each side of the group, the two sequences either have the same element or both end.
spec fn Group.is_fenced(self, three: Three) -> Bool {
  @target.span.end <= three.target.size
    and @current.span.end <= three.current.size
    and three.target.get(@target.span.start - 1) == three.current.get(@current.span.start - 1)
    and three.target.get(@target.span.end) == three.current.get(@current.span.end)
}

// The part's `added` has its new elements, and the other side has removed the rest.
spec fn Part.is_of(self, source: [Id], own: [Id], other: [Id]) -> Bool {
  @span.end <= own.size
    and ids(@added) == without(within(own, @span), source)
    and every id in within(own, @span) { not (source.has(id) and other.has(id)) }
}

spec fn Group.is_of(self, three: Three) -> Bool {
  opaque

  @target.is_of(three.source, three.target, three.current)
    and @current.is_of(three.source, three.current, three.target)
}

proof fn without_follows(list: [Id], unwanted: [Id], order: [Id]) {
  require follows(list, order)
  decreases list.size
  claim follows(without(list, unwanted), order)

  if list.last() is some(last) {
    rest = list[..list.size - 1]
    without_follows(rest, unwanted, order)
  }
}

// A group's elements come after the shared one before it, and before the shared one after it.
proof fn splice_follows(so_far: Progress, group: Group, elements: [Id], order: [Id]) {
  spec (three, merged, span) = (so_far.three, so_far.merged, group.current.span)
  spec at = so_far.position(span.start)

  require three.follow(order), follows(merged, order), group.is_fenced(three), group.is_of(three)
  require elements == ids(group.target.added) or elements == ids(group.current.added)
  require so_far.has_rest(), group.comes_after(three, so_far.done)
  require at == 0 or so_far.done.current < span.start

  claim follows(merged[..at] + elements + merged[at + span.size()..], order)

  (of_target, of_current) = (within(three.target, group.target.span), within(three.current, span))
  without_follows(of_target, three.source, order)
  without_follows(of_current, three.source, order)
  prove follows(elements, order)
  prove every id in elements { of_target.has(id) or of_current.has(id) }

  end = at + span.size()
  if at > 0 {
    prove every id in elements {
      identity.rank(order, merged[at - 1]) < identity.rank(order, id)
    }
  }

  if end < merged.size {
    prove every id in elements { identity.rank(order, id) < identity.rank(order, merged[end]) }
  }
}

// On each side of the conflict, the two sequences either have the same element or both end.
spec fn PlacedConflict.is_fenced(self, target: [Id], merged: [Id]) -> Bool {
  (span, end) = (@conflict.target, @start + @conflict.current.size())
  end <= merged.size
    and span.end <= target.size
    and merged.get(@start - 1) == target.get(span.start - 1)
    and merged.get(end) == target.get(span.end)
}

// What a group that isn't a conflict becomes.
spec fn Group.ids_after(self, outcome: Outcome) -> [Id] {
  if outcome is :put(added) { ids(added) } else { ids(@current.added) }
}

// The group becomes what one side added, and that includes what the other did.
spec fn Group.is_settled_by(self, outcome: Outcome) -> Bool {
  chosen = @ids_after(outcome)
  (chosen == ids(@target.added) or chosen == ids(@current.added))
    and (outcome is not :keep or chosen.size == @current.span.size())
    and (every id in ids(@target.added) { chosen.has(id) })
    and every id in ids(@current.added) { chosen.has(id) }
}

proof fn inserts_keep_all(
  before: [Id],
  after: [Id],
  report: [Change],
  before_end: Int,
  after_end: Int,
) {
  require changes.is_report_until(before, after, report, before_end, after_end)
  decreases report.size
  claim if report.all(change => change.before.size() == 0) {
    every i in 0..before_end { after.has(before[i]) }
  }

  if report.last() is some(last) {
    inserts_keep_all(before, after, report[..report.size - 1], last.before.start, last.after.start)
  }
}

// `merged` has the ids of a stretch of each side, apart from those that either side removed.
spec fn Three.stretches_merge(self, of_target: [Id], of_current: [Id], merged: [Id]) -> Bool {
  opaque

  every id: Id {
    is_removed = @source.has(id) and not (@target.has(id) and @current.has(id))
    merged.has(id) == ((of_target.has(id) or of_current.has(id)) and not is_removed)
  }
}

// How much of the target, and of the current sequence, the groups so far have covered.
spec data Done { target: Int, current: Int }

spec fn Sides.done(self) -> Done {
  in_source = reached(@target, @current)
  Done { target: in_source + @target.shift(), current: in_source + @current.shift() }
}

// The two sequences are the same from there to this group.
spec fn Group.comes_after(self, three: Three, earlier: Done) -> Bool {
  0 <= earlier.target <= @target.span.start <= three.target.size
    and 0 <= earlier.current <= @current.span.start <= three.current.size
    and three.target[earlier.target..@target.span.start]
      == three.current[earlier.current..@current.span.start]
}

// A replay between two groups.
spec data Progress { three: Three, done: Done, merged: List<Id> }

spec fn progress(sides: Sides, merged: Tree) -> Progress {
  Progress { three: sides.three(), done: sides.done(), merged: ids(merged) }
}

// Converts a position in the part of the current sequence that's still to come.
spec fn Progress.position(self, in_current: Int) -> Int {
  in_current + @merged.size - @three.current.size
}

// That part hasn't been touched.
spec fn Progress.has_rest(self) -> Bool {
  0 <= @done.target <= @three.target.size
    and 0 <= @done.current <= @three.current.size
    and @position(@done.current) >= 0
    and @merged[@position(@done.current)..] == @three.current[@done.current..]
}

// The part before it has the right elements.
spec fn Progress.is_merged(self) -> Bool {
  require @has_rest()

  @three.stretches_merge(
    @three.target[..@done.target],
    @three.current[..@done.current],
    @merged[..@position(@done.current)],
  )
}

// The conflicts so far are all in that part, where no later group can move them.
spec fn Progress.has_kept(self, placed: [PlacedConflict]) -> Bool {
  require @has_rest()

  are_kept(placed, @three.current, @merged[..@position(@done.current)])
}

// A stretch that both sides have is already merged.
proof fn merge_skips(so_far: Progress, until: Done) {
  spec three = so_far.three
  spec from = so_far.done

  require so_far.has_rest(), so_far.is_merged()
  require from.target <= until.target <= three.target.size
  require from.current <= until.current <= three.current.size
  require three.target[from.target..until.target] == three.current[from.current..until.current]

  claim three.stretches_merge(
    three.target[..until.target],
    three.current[..until.current],
    so_far.merged[..so_far.position(until.current)],
  )
}

// None of the source's elements survives a group, so what was added is all that's left.
proof fn group_merges(three: Three, group: Group, outcome: Outcome) {
  require group.target.span.end <= three.target.size, group.current.span.end <= three.current.size
  require group.is_of(three), group.is_settled_by(outcome)

  spec chosen = group.ids_after(outcome)
  spec of_current = within(three.current, group.current.span)
  claim three.stretches_merge(within(three.target, group.target.span), of_current, chosen)
  claim every id in of_current {
    chosen.has(id) or (three.source.has(id) and not three.target.has(id))
  }

  claim if outcome is :keep { chosen == of_current }
}

// Settling one more group extends the part that's merged.
proof fn merge_grows(so_far: Progress, group: Group, outcome: Outcome) {
  spec three = so_far.three
  spec span = group.current.span

  require so_far.has_rest(), group.is_fenced(three), group.comes_after(three, so_far.done)
  require group.is_of(three), group.is_settled_by(outcome)

  spec before = so_far.merged[..so_far.position(span.start)]
  spec after = so_far.merged[so_far.position(span.end)..]
  spec next = Progress {
    three,
    done: Done { target: group.target.span.end, current: span.end },
    merged: before + group.ids_after(outcome) + after,
  }

  claim next.has_rest() and if so_far.is_merged() { next.is_merged() }
  claim if three.lose_nothing_in(so_far.merged) { three.lose_nothing_in(next.merged) }
  claim if outcome is :keep { next.merged == so_far.merged }

  group_merges(three, group, outcome)
  prove so_far.merged == before + within(three.current, span) + after
  if so_far.is_merged() {
    start = Done { target: group.target.span.start, current: span.start }
    merge_skips(so_far, start)
  }
}

// After the last group, the two sides are the same.
proof fn merge_ends(sides: Sides, merged: Tree) {
  spec so_far = progress(sides, merged)

  require sides.are_between_groups(), not sides.have_more()
  require so_far.has_rest(), so_far.is_merged()

  claim so_far.three.merge_to(ids(merged))

  merge_skips(so_far, Done { target: so_far.three.target.size, current: so_far.three.current.size })
}
