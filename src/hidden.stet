// Keeps what a contact shows of a last event that its service hasn't shown, since the contact's
// next change will leave no trace of it.
import ./broken { Findings }
import ./consent
import ./event { Event, Side, Stamp, masked }
import ./history { History }
import ./people { Contact, Person }
import ./reading { Reading, Trace, Unshown }
import ./topics

// Adds what's new about these people's hidden events to the history. Returns false if nothing is.
pub fn note(everyone: [Person], edit history: History, findings: Findings) -> Bool {
  claim history.has_kept(old history.events)
  claim result or history.events == old history.events

  var reading = Reading { at: Clock.now(), landing: [], mailer: [] }
  var passed = List<(Event, List<Text>?)>()
  for person in everyone {
    for event in person.history {
      :sighted(listed) = event.kind else continue
      Stamp { side, seq, .. } = event.stamp
      if person.awaits(event) and is_passed_over(side, seq, listed, person, history, findings) {
        passed.push((event, listed.map(had => missing(had, as_of(event.stamp, person.history)))))
      }
    }

    for contact in person.contacts {
      Contact { side, version, spelling, .. } = contact
      if person.explains(contact) or version <= 0 or was_sighted(contact, person) { continue }

      listed = contact.listed()
      if is_passed_over(side, version, listed, person, history, findings) {
        dropped = listed.map(had => missing(had, person.history))
        reading.unshown.push(Unshown { side, seq: version, address: spelling, dropped })
      } else {
        reading.traces.push(Trace.sighting(contact, reading.at))
      }
    }
  }

  if passed.is_empty() and reading.is_empty() { return false }

  for (sighting, dropped) in passed { history.settle(sighting, dropped) }
  history.add(reading) catch _ { panic("there's no heading to read") }
  true
}

fn was_sighted(contact: Contact, person: Person) -> Bool {
  person.history.any(event => {
    event.is_sighting()
      and (event.stamp.side, event.stamp.seq) == (contact.side, contact.version)
      and event.address == contact.address
  })
}

fn is_passed_over(
  side: Side,
  seq: Int,
  listed: List<Text>?,
  person: Person,
  history: History,
  findings: Findings,
) -> Bool {
  // A broken event will say what it changed once it's mended, and a dropped topic is for good.
  seq <= history.last_seq(side)
    and (listed is none or not findings.may_include(side, seq, person.addresses))
}

// Returns the events that had been read at a sighting, and those that its own service had yet to
// show.
fn as_of(sighting: Stamp, history: [Event]) -> List<Event> {
  history.filter(event => {
    event.stamp.reading <= sighting.reading
      or (event.stamp.side == sighting.side and event.stamp.seq < sighting.seq)
  })
}

// Returns the wanted topics that a contact lacked. These count even while a bounce or a doubtful
// address stops the mail, since it may start again. At an unreadable address, `had` is masks.
fn missing(had: [Text], history: [Event]) -> List<Text> {
  topics.wanted(consent.all_in(history), history)
    .map(choice => choice.topic)
    .filter(topic => not had.has(topic) and not had.has(masked(topic)))
}
