// The rules in NOTES.md about unsubscribes, welcomes and evidence, stated of both services' whole
// histories, so that they don't take the grouping into people on trust. Nothing here is run.
import ./consent { ends_consent, is_genuine }
import ./event { Address, Event }
import ./explain
import ./links { is_closed }
import ./people { Contact, Person }
import ./plan
import ./welcomes { Marks }

// Each address was changed to the next one or from it, by anyone and at any time.
spec fn is_chain(chain: [Address], events: [Event]) -> Bool {
  every i in 1..chain.size {
    any event in events {
      event.kind is :address_changed(to)
        and ((event.address == chain[i - 1] and to == chain[i])
          or (event.address == chain[i] and to == chain[i - 1]))
    }
  }
}

// If an address is mailed, its owner signed up and confirmed certainly after every unsubscribe at
// any address that changes connect it with.
pub proof fn unsubscribe_reaches_every_address(
  events: [Event],
  contacts: [Contact],
  person: Person,
  chain: [Address],
) {
  require people.group(events, contacts).has(person), is_chain(chain, events)
  claim if person.standing() returns :mail(grant) and chain.first() == grant.address() {
    is_genuine(events, grant.trail.consent) and every event in events {
      if chain.has(event.address) and ends_consent(event) {
        event.is_before(grant.trail.consent.signup)
      }
    }
  }

  grant_stays_inside(events, contacts, person)
  chain_stays_inside(person.addresses, chain, events)
}

// If a welcome is planned for an address, no address that changes connect it with has a mark, was
// the mailer's before the first run, or has a welcome in either history.
pub proof fn welcome_counts_at_every_address(
  events: [Event],
  contacts: [Contact],
  person: Person,
  chain: [Address],
  marks: Marks,
  founders: Set<Address>,
) {
  require people.group(events, contacts).has(person), is_chain(chain, events)
  claim if plan.next_step(person, person.standing(), welcomes.is_newcomer(person, marks, founders))
        is :welcome(contact)
      and chain.first() == contact.address {
    (every address in chain { not marks.has(address) and not founders.has(address) })
      and every event in events {
        if chain.has(event.address) { event.kind is not :welcomed }
      }
  }

  grant_stays_inside(events, contacts, person)
  chain_stays_inside(person.addresses, chain, events)
}

// Whoever may be mailed, `why` finds them by that address, and has the events that justify it.
pub proof fn all_mail_is_explained(
  events: [Event],
  contacts: [Contact],
  everyone: [Person],
  person: Person,
) {
  require everyone == people.group(events, contacts), everyone.has(person)
  claim if person.standing() returns :mail(grant)
      and explain.of(grant.address(), everyone) returns explanation {
    explanation.may_mail and explain.shows_consent(explanation, person, grant)
  }

  grant_stays_inside(events, contacts, person)
}

// The address that's mailed is one of the person's own.
proof fn grant_stays_inside(events: [Event], contacts: [Contact], person: Person) {
  require people.is_whole(person, events, contacts), is_closed(person.addresses, events)
  claim if person.standing() returns :mail(grant) { person.addresses.has(grant.address()) }
}

proof fn chain_stays_inside(addresses: [Address], chain: [Address], events: [Event]) {
  require is_closed(addresses, events), is_chain(chain, events)
  claim every i in 0..chain.size { addresses.has(chain[i]) == addresses.has(chain[0]) }
}
