// What makes an element the same one in two snapshots. All of this is for claims, and none of it is
// compiled.

// An element's address, with the stamp of its piece. It stands for one insertion of one element.
pub spec data Id { stamp: Int, address: Int }

pub spec fn id_range(stamp: Int, start: Int, end: Int) -> [Id] {
  claim result.size == max(end - start, 0)
  claim every i in 0..result.size { result[i] == Id { stamp, address: start + i } }

  range_list(start, end).map(address => Id { stamp, address })
}

pub spec fn addresses_of(ids: [Id]) -> [Int] { ids.map(id => id.address) }

pub spec fn has_no_repeats(ids: [Id]) -> Bool {
  every i in 0..ids.size {
    every j in 0..ids.size {
      if ids[i] == ids[j] { i == j }
    }
  }
}

// The ids that both lists have are in the same order in each.
pub spec fn in_same_order(a: [Id], b: [Id]) -> Bool {
  every i in 0..a.size {
    every j in 0..b.size {
      if a[i] == b[j] {
        every k in 0..a.size {
          every l in 0..b.size {
            if a[k] == b[l] { (i < k) == (j < l) }
          }
        }
      }
    }
  }
}

// Two lists can be compared without searching for what moved or was repeated.
pub spec fn are_aligned(a: [Id], b: [Id]) -> Bool {
  has_no_repeats(a) and has_no_repeats(b) and in_same_order(a, b)
}

// An order is a list of every id that a table has issued, including those that were deleted. A
// replay can put two ids together for the first time, so it isn't enough that each two snapshots
// are aligned: x before y, y before z and z before x would be. They all have to follow one order.
pub spec fn follows(ids: [Id], order: [Id]) -> Bool {
  (every id in ids { rank(order, id) >= 0 }) and every j in 0..ids.size {
    every i in 0..j { rank(order, ids[i]) < rank(order, ids[j]) }
  }
}

// An id's place in an order, or -1 if it has none.
pub spec fn rank(order: [Id], id: Id) -> Int {
  opaque

  claim -1 <= result < order.size
  claim if result >= 0 { order[result] == id }

  order.find_where(other => other == id) else -1
}

// The order once `added` has been inserted at a position of `ids`.
pub spec fn with_added(order: [Id], ids: [Id], at: Int, added: [Id]) -> [Id] {
  require 0 <= at <= ids.size

  place = place_after(order, ids, at)
  order[..place] + added + order[place..]
}

spec fn place_after(order: [Id], ids: [Id], at: Int) -> Int {
  require 0 <= at <= ids.size

  if at == 0 { 0 } else { rank(order, ids[at - 1]) + 1 }
}

pub proof fn followers_are_aligned(a: [Id], b: [Id], order: [Id]) {
  about follows(a, order), follows(b, order)
  claim if follows(a, order) and follows(b, order) { are_aligned(a, b) }
}

// An edit's new ids fit into the order, and leave the others as they were.
pub proof fn edit_extends_order(order: [Id], ids: [Id], start: Int, end: Int, added: [Id]) {
  require 0 <= start <= end <= ids.size, follows(ids, order)
  require has_no_repeats(added), every id in added { not order.has(id) }

  spec longer = with_added(order, ids, start, added)
  claim follows(ids[..start] + added + ids[end..], longer)
  claim extends(longer, order)
}

// Any list that follows `order` follows `longer` too.
pub spec fn extends(longer: [Id], order: [Id]) -> Bool {
  every one in order {
    rank(longer, one) >= rank(order, one) and every other in order {
      if rank(order, one) < rank(order, other) { rank(longer, one) < rank(longer, other) }
    }
  }
}

pub proof fn still_follows(ids: [Id], order: [Id], longer: [Id]) {
  require follows(ids, order), extends(longer, order)
  claim follows(ids, longer)
}
