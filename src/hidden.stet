// Keeps what a contact shows of a last event that its service hasn't shown, since the contact's
// next change will leave no trace of it.
import ./broken { Findings }
import ./consent
import ./event { Event, Stamp, masked }
import ./history { History }
import ./people { Contact, Person }
import ./stand_ins
import ./topics

// Adds what's new about these people's hidden events to the history. Returns false if nothing is.
pub fn note(everyone: [Person], edit history: History, findings: Findings) -> Bool {
  claim history.has_kept(old history.events)
  claim result or history.events == old history.events

  (next_reading, now) = (history.readings.size, Clock.now())
  var new_stand_ins = List<Event>(), new_sightings = List<Event>()
  for person in everyone {
    for sighting in open_sightings(person, next_reading, now) {
      :sighted(listed) = sighting.kind else continue
      Event { stamp, address, .. } = sighting
      if is_passed_over(stamp, listed, person, history, findings) {
        // They take the sighting's stamp, or they wouldn't be before a signup that was read since.
        dropped = listed.map(had => missing(had, as_of(stamp, person.history)))
        new_stand_ins.append(stand_ins.of(stamp, address, dropped))
      } else if stamp.reading == next_reading {
        new_sightings.push(sighting)
      }
    }
  }

  notes = new_stand_ins + new_sightings
  if notes.is_empty() { return false }

  history.add_notes(notes, now)
  true
}

// Returns the saved sightings that still await their events, and a new one for each other contact
// whose last event hasn't been shown.
fn open_sightings(person: Person, next_reading: Int, now: Moment) -> List<Event> {
  var sightings = person.history.filter(event => person.awaits(event))
  for contact in person.contacts {
    Contact { side, version, address, .. } = contact
    if person.explains(contact) or version <= 0 or was_sighted(contact, person) { continue }

    stamp = Stamp { side, seq: version, at: now, is_trusted: false, reading: next_reading }
    sightings.push(Event { stamp, actor: :hidden, address, kind: :sighted(contact.listed()) })
  }

  sightings
}

fn was_sighted(contact: Contact, person: Person) -> Bool {
  person.history.any(event => {
    event.is_sighting()
      and (event.stamp.side, event.stamp.seq) == (contact.side, contact.version)
      and event.address == contact.address
  })
}

fn is_passed_over(
  sighting: Stamp,
  listed: List<Text>?,
  person: Person,
  history: History,
  findings: Findings,
) -> Bool {
  Stamp { side, seq, .. } = sighting

  // A broken event will say what it changed once it's mended, and a dropped topic is for good.
  seq <= history.last_seq(side)
    and (listed is none or not findings.may_include(side, seq, person.addresses))
}

// Returns the events that had been read at a sighting, and those that its own service had yet to
// show.
fn as_of(sighting: Stamp, history: [Event]) -> List<Event> {
  history.filter(event => {
    event.stamp.reading <= sighting.reading
      or (event.stamp.side == sighting.side and event.stamp.seq < sighting.seq)
  })
}

// Returns the wanted topics that a contact lacked. These count even while a bounce or a doubtful
// address stops the mail, since it may start again. At an unreadable address, `had` is masks.
fn missing(had: [Text], history: [Event]) -> List<Text> {
  topics.wanted(consent.all_in(history), history)
    .map(choice => choice.topic)
    .filter(topic => not had.has(topic) and not had.has(masked(topic)))
}
