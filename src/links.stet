// Works out which addresses are one person's.
import graph
import ./event { Address, Event }

// No change of address, whoever made it, leads into these addresses or out of them.
pub spec fn is_closed(addresses: [Address], events: [Event]) -> Bool {
  every event in events {
    if event.kind is :address_changed(to) { addresses.has(event.address) == addresses.has(to) }
  }
}

// Returns the owner of each known address, as the position of that owner's first address.
pub fn owners(known: Set<Address>, events: [Event]) -> List<Size> {
  proved require every event in events {
    if event.kind is :address_changed(to) { known.has(event.address) and known.has(to) }
  }

  claim result.size == known.size
  claim every owner in result { owner < known.size }

  // The two addresses in a change have one owner.
  claim every event in events {
    if event.kind is :address_changed(to) {
      result[place(known, event.address)] == result[place(known, to)]
    }
  }

  // Nothing but changes gives two addresses one owner.
  claim every part: List<Address> {
    if is_closed(part, events) {
      every at, owner in result { part.has(known.key_at(at)) == part.has(known.key_at(owner)) }
    }
  }

  var sets = graph.UnionFind.new()
  for event in events {
    invariant every part: List<Address> {
      if is_closed(part, events) {
        every at in 0..known.size {
          part.has(known.key_at(at)) == part.has(known.key_at(sets.smallest_in_set(at)))
        }
      }
    }

    :address_changed(to) = event.kind else continue
    _ = sets.union(place(known, event.address), place(known, to))
  }

  sets.labels(known.size)
}

pub fn place(known: Set<Address>, address: Address) -> Size {
  proved require known.has(address)
  claim result < known.size and known.key_at(result) == address

  known.position(address) else panic("every address was noted before it's looked up")
}
