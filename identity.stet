// What makes an element the same one in two snapshots. All of this is for claims, and none of it is
// compiled.

// An element's address, with the stamp of its piece. It stands for one insertion of one element.
pub spec data Id { stamp: Int, address: Int }

pub spec fn id_range(stamp: Int, start: Int, end: Int) -> [Id] {
  claim result.size == max(end - start, 0)
  claim every i in 0..result.size { result[i] == Id { stamp, address: start + i } }

  range_list(start, end).map(address => Id { stamp, address })
}

pub spec fn addresses_of(ids: [Id]) -> [Int] { ids.map(id => id.address) }
