// Says who is being erased, and what's still to be sent for them.
import ./broken { Findings, HeldBack }
import ./event { Address, Event, Side }
import ./masks { Masks }
import ./memory { Memory }
import ./people { Contact, Person }
import ./welcomes { Marks }

// A request stays in the history until the person's events are dropped, and goes with them.
pub fn is_pending(history: [Event]) -> Bool { history.any(event => event.kind is :erasing) }

pub data Unknown { address: Address }

pub Unknown is Shown {
  fn text(self) -> Text { "neither service knows {@address}, so nothing was erased" }
}

// Returns the person whom `erase` was asked to erase. They may have no events and no contacts.
pub fn subject(
  address: Address,
  everyone: [Person],
  edit memory: Memory,
  marks: Marks,
  findings: Findings,
) -> Person {
  // A blank address is nobody's.
  if address == "" { fail Unknown { address } }

  key = memory.history.identify(address)
  if everyone.first_where(person => person.addresses.has(key)) is some(found) { return found }

  person = Person { addresses: [key], history: [], contacts: [] }
  if not welcomes.is_newcomer(person, marks, memory.founders)
      or findings.records.any(record => record.address == address) {
    return person
  }

  if findings.is_empty() { fail Unknown { address } }
  fail HeldBack {
    outcome: "there was no telling if {address} is known. Ask again once it's mended",
  }
}

// One address, with the contacts that one service has for it.
pub data Erasure { side: Side, address: Address, contacts: List<Contact> }

// Returns the person's addresses, but for any that's unreadable and that this run hasn't met.
pub fn names(person: Person, masks: Masks) -> List<Address> {
  person.addresses.filter_map(address => if address.is_masked() {
    masks.names.get(address)
  } else {
    address
  })
}

pub fn all_for(person: Person, masks: Masks) -> List<Erasure> {
  listed = person.contacts.group_by(contact => (contact.side, Address.read(contact.spelling)))
  addresses = names(person, masks)
  Side.all.flat_map(side => addresses.map(address => Erasure {
    side,
    address,
    contacts: listed.get((side, address)) else [],
  }))
}

// The erasures that the services have accepted during this run.
pub type Receipts { contacts: Map<(Side, Address), List<Contact>> = Map() }

pub fn Receipts.new() -> Receipts { Receipts {} }

pub fn Receipts.add(edit self, erasure: Erasure) {
  @contacts[(erasure.side, erasure.address)] = erasure.contacts
}

// An erasure has to be sent again if a contact has appeared since, as after a new signup.
pub fn Receipts.has(self, erasure: Erasure) -> Bool {
  @contacts.get((erasure.side, erasure.address)) is some(erased)
    and erasure.contacts.all(contact => erased.has(contact))
}
