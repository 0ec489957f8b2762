// Groups both services' events and contacts into people.
import ./event { Address, Event, Side }
import ./links { is_closed, place }
import ./standing { Standing }

// What one service has on its list for an address right now.
pub data Contact {
  side: Side,
  address: Address,
  spelling: Text,  // the address as that service writes it
  is_subscribed: Bool,
  topics: List<Text>,
  version: Int,  // the number of the last event that changed it
}

// Returns its topics, or none if it's off its list.
pub fn Contact.listed(self) -> List<Text>? {
  if @is_subscribed { @topics } else { none }
}

pub data Person { addresses: List<Address>, history: List<Event>, contacts: List<Contact> }

fn Person.has_event(self, side: Side, seq: Int) -> Bool {
  @history.any(
    event => event.stamp.side == side and event.stamp.seq == seq and not event.is_sighting()
  )
}

// Returns false if the contact was changed by an event that the service hasn't shown.
pub fn Person.explains(self, contact: Contact) -> Bool { @has_event(contact.side, contact.version) }

// It's a sighting whose event has neither been shown nor counted as hidden.
pub fn Person.awaits(self, event: Event) -> Bool {
  event.is_sighting() and not @has_event(event.stamp.side, event.stamp.seq)
}

pub fn Person.is_explained(self) -> Bool {
  @contacts.all(contact => @explains(contact)) and not @history.any(event => @awaits(event))
}

// A contact is off its list, or was when it was sighted, and the service hasn't shown why.
fn Person.has_unexplained_departure(self) -> Bool {
  @contacts.any(contact => not contact.is_subscribed and not @explains(contact))
    or @history.any(event => event.kind == :sighted(none) and @awaits(event))
}

// The history decides, unless a service has taken the person off its list and not said why.
pub fn Person.standing(self) -> Standing {
  claim if result is :mail(_) { result == standing.of(@history) }
  claim if result is :mail(_) {
    every contact in @contacts { contact.is_subscribed or @explains(contact) }
  }

  // That lasts, whatever has become of the contact since.
  claim if result is :mail(_) {
    every event in @history {
      if event.kind == :sighted(none) { not @awaits(event) }
    }
  }

  claim (result is :no_mail(:erased)) == (standing.of(@history) is :no_mail(:erased))

  merged = standing.of(@history)
  if merged is :mail(_) and @has_unexplained_departure() { :no_mail(:unexplained) } else { merged }
}

// The person has all the events and contacts at their addresses, and no others.
pub spec fn is_whole(person: Person, events: [Event], contacts: [Contact]) -> Bool {
  person.history == events.filter(event => person.addresses.has(event.address))
    and person.contacts == contacts.filter(contact => person.addresses.has(contact.address))
}

pub spec fn is_someones(address: Address, everyone: [Person]) -> Bool {
  any person in everyone { person.addresses.has(address) }
}

// Addresses are one person's if any change has linked them, whoever made it, so that an
// unsubscribe or a welcome at one is never overlooked at another.
pub fn group(events: [Event], contacts: [Contact]) -> List<Person> {
  claim every person in result { is_whole(person, events, contacts) }
  claim every person in result { is_closed(person.addresses, events) }

  // Every address is someone's, and none is two people's.
  claim every event in events { is_someones(event.address, result) }
  claim every contact in contacts { is_someones(contact.address, result) }
  claim every i, first in result {
    every j, second in result {
      every address in first.addresses {
        if second.addresses.has(address) { i == j }
      }
    }
  }

  // Strangers are never merged: a person can't be cut in two without cutting through a change.
  claim every part: List<Address> {
    if is_closed(part, events) {
      every person in result {
        every first in person.addresses {
          every second in person.addresses { part.has(first) == part.has(second) }
        }
      }
    }
  }

  known = addresses_in(events, contacts)
  owners = links.owners(known, events)
  var people = with_addresses(known, owners)
  spec blank = people
  prove every at in 0..known.size { people[owners[at]].addresses.has(known.key_at(at)) }
  for at, event in events {
    invariant people.size == blank.size
    invariant every owner, person in people {
      person.addresses == blank[owner].addresses and is_whole(person, events[..at], [])
    }

    people[owners[place(known, event.address)]].history.push(event)
  }

  for at, contact in contacts {
    invariant people.size == blank.size
    invariant every owner, person in people {
      person.addresses == blank[owner].addresses and is_whole(person, events, contacts[..at])
    }

    people[owners[place(known, contact.address)]].contacts.push(contact)
  }

  spec all = people
  people.retain(person => not person.addresses.is_empty())
  prove every address in known { is_someones(address, people) } by {
    spec owner = owners[place(known, address)]
    prove all[owner].addresses.has(address)
    prove people.has(all[owner])
  }

  people
}

fn addresses_in(events: [Event], contacts: [Contact]) -> Set<Address> {
  claim every event in events {
    result.has(event.address) and if event.kind is :address_changed(to) { result.has(to) }
  }

  claim every contact in contacts { result.has(contact.address) }

  var known = Set<Address>()
  for event in events {
    known.add(event.address)
    if event.kind is :address_changed(to) { known.add(to) }
  }

  for contact in contacts { known.add(contact.address) }

  known
}

// Returns a person for each position in `known`, who has nothing but the addresses that they own.
fn with_addresses(known: Set<Address>, owners: [Size]) -> List<Person> {
  proved require owners.size == known.size, every owner in owners { owner < known.size }
  claim result.size == known.size
  claim every owner, person in result {
    every address: Address {
      person.addresses.has(address) == (known.position(address) is some(at) and owners[at] == owner)
    }
  }

  claim every person in result { person.history.is_empty() and person.contacts.is_empty() }

  var people = List.filled(known.size, Person { addresses: [], history: [], contacts: [] })
  for done, next in owners {
    invariant every owner, person in people {
      every address: Address {
        person.addresses.has(address)
          == (known.position(address) is some(at) and at < done and owners[at] == owner)
      }
    }

    people[next].addresses.push(known.key_at(done))
  }

  people
}
