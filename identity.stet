// What makes an element the same one in two snapshots. All of this is for claims, and none of it is
// compiled.

// An element's address, with the stamp of its piece. It stands for one insertion of one element.
pub spec data Id { stamp: Int, address: Int }

pub spec fn id_range(stamp: Int, start: Int, end: Int) -> [Id] {
  claim result.size == max(end - start, 0)
  claim every i in 0..result.size { result[i] == Id { stamp, address: start + i } }

  range_list(start, end).map(address => Id { stamp, address })
}

pub spec fn addresses_of(ids: [Id]) -> [Int] { ids.map(id => id.address) }

pub spec fn has_no_repeats(ids: [Id]) -> Bool {
  every i in 0..ids.size {
    every j in 0..ids.size {
      if ids[i] == ids[j] { i == j }
    }
  }
}

// The ids that both lists have are in the same order in each.
pub spec fn in_same_order(a: [Id], b: [Id]) -> Bool {
  every i in 0..a.size {
    every j in 0..b.size {
      if a[i] == b[j] {
        every k in 0..a.size {
          every l in 0..b.size {
            if a[k] == b[l] { (i < k) == (j < l) }
          }
        }
      }
    }
  }
}

// Two lists can be compared without searching for what moved or was repeated.
pub spec fn are_aligned(a: [Id], b: [Id]) -> Bool {
  has_no_repeats(a) and has_no_repeats(b) and in_same_order(a, b)
}
