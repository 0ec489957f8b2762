// Says who is being erased, and what's still to be sent for them.
import ./broken { Findings, HeldBack }
import ./consent
import ./event { Address, Event, Side }
import ./masks { Masks }
import ./memory { Memory }
import ./people { Contact, Person }
import ./welcomes { Marks }

// A request stays in the history until the person's events are dropped, and goes with them.
pub fn is_pending(history: [Event]) -> Bool {
  history.any(event => event.kind is :erasure_requested) or not due_reports(history).is_empty()
}

// Returns the services' `erased` events that no signup has called off. The command's own are among
// them until it has finished that erasure.
fn due_reports(history: [Event]) -> List<Event> {
  reports = history.filter(event => event.kind is :erased)
  if reports.is_empty() { return [] }

  // Once a sync has taken one up, a new signup is too late. One that was broken then isn't new.
  consents = consent.all_in(history)
  reports.filter(report => {
    taken_up = take_up_of(report, history)?.stamp.reading
    not consents.any(consent => {
      report.is_before(consent.signup)
        and not (taken_up is some(reading) and reading < consent.confirmation.stamp.reading)
    })
  })
}

fn take_up_of(report: Event, history: [Event]) -> Event? {
  history.first_where(event => {
    event.kind is :erasure_taken_up
      and (event.stamp.side, event.stamp.seq) == (report.stamp.side, report.stamp.seq)
  })
}

// Returns the reports that a sync has yet to take up.
pub fn new_reports(history: [Event]) -> List<Event> {
  due_reports(history).filter(report => take_up_of(report, history) is none)
}

fn is_own_report(event: Event) -> Bool { event.kind is :erased and event.actor is :sync }

fn was_begun_here(report: Event, history: [Event]) -> Bool {
  history.any(event => event.begins_erasure() and event.stamp.reading < report.stamp.reading)
}

// Returns true if the command has erased the person without this folder's knowing.
pub fn was_made_elsewhere(history: [Event]) -> Bool {
  history.any(event => is_own_report(event) and not was_begun_here(event, history))
}

// Returns each of the person's addresses whose erasure a service has yet to report.
pub fn unreported(person: Person) -> List<(Side, Address)> {
  reports =
    person.history.filter(event => is_own_report(event) and was_begun_here(event, person.history))
  reported = Set.of(reports.map(report => (report.stamp.side, report.address)))
  places = Side.all.flat_map(side => person.addresses.map(address => (side, address)))
  places.filter(place => not reported.has(place))
}

// Returns the events from which an earlier run may have learned an unreadable address that it was
// to erase, newest first.
pub fn leads(history: [Event]) -> List<Event> {
  beginning = history.first_where(event => event.begins_erasure()) else return []
  if not is_pending(history) { return [] }

  history.reversed().filter(event => {
    event.address.is_masked()
      and not event.begins_erasure()
      and not event.is_sighting()
      and (event.kind is :erased or event.stamp.reading > beginning.stamp.reading)
  })
}

pub data Unknown { address: Address }

pub Unknown is Shown {
  fn text(self) -> Text { "neither service knows {@address}, so nothing was erased" }
}

// Returns the person whom `erase` was asked to erase. They may have no events and no contacts.
pub fn subject(
  address: Address,
  everyone: [Person],
  edit memory: Memory,
  marks: Marks,
  findings: Findings,
) -> Person {
  // A blank address is nobody's.
  if address == "" { fail Unknown { address } }

  key = memory.history.identify(address)
  if everyone.first_where(person => person.addresses.has(key)) is some(found) { return found }

  person = Person { addresses: [key], history: [], contacts: [] }
  if not welcomes.is_newcomer(person, marks, memory.founders)
      or findings.records.any(record => record.address == address) {
    return person
  }

  if findings.is_empty() { fail Unknown { address } }
  fail HeldBack {
    outcome: "there was no telling if {address} is known. Ask again once it's mended",
  }
}

// One address, with the contacts that one service has for it.
pub data Erasure { side: Side, address: Address, contacts: List<Contact> }

// Returns the person's addresses, but for any that's unreadable and that this run hasn't met.
pub fn names(person: Person, masks: Masks) -> List<Address> {
  person.addresses.filter_map(address => if address.is_masked() {
    masks.names.get(address)
  } else {
    address
  })
}

pub fn all_for(person: Person, masks: Masks) -> List<Erasure> {
  listed = person.contacts.group_by(contact => (contact.side, Address.read(contact.spelling)))
  addresses = names(person, masks)
  Side.all.flat_map(side => addresses.map(address => Erasure {
    side,
    address,
    contacts: listed.get((side, address)) else [],
  }))
}
