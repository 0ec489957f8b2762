// Reads both services, to learn where everyone stands.
import ./broken { Findings }
import ./erasure
import ./event { Side, Span }
import ./gaps
import ./hidden
import ./history { History }
import ./masks
import ./people { Contact, Person }
import ./reading { Gap, Reading }
import ./services { EventList, Services }

// It asks about the services' own answers, so it doesn't take the findings on trust.
pub spec fn nothing_was_broken() -> Bool {
  (every Services.events_after returned list { list.broken.is_empty() })
    and every Services.contacts returned list { list.broken.is_empty() }
}

// The findings are empty only if they were before, and nothing broken has been sent since.
pub spec fn has_kept_up(earlier: Findings, findings: Findings) -> Bool {
  if findings.is_empty() { earlier.is_empty() and nothing_was_broken() }
}

// Looks again at the events that earlier runs found broken.
pub fn recheck(services: Services, edit history: History, edit findings: Findings) {
  claim if succeeds { has_kept_up(old findings, findings) }

  for side in Side.all {
    gap = gaps.first_open(history.readings, side) else continue
    resent = services.events_after(side, gap.after, known: history.last_seq(side))
    findings.report(resent.broken)
    history.mend(side, resent.events, is_whole: resent.broken.is_empty()) catch _ {
      panic("events_after has read each heading")
    }
  }
}

// Adds the events that are new on either service.
pub fn catch_up(services: Services, edit history: History, edit findings: Findings) {
  claim history.has_kept(old history.events)

  landing = services.events_after(:landing, history.last_seq(:landing))
  findings.report(landing.broken)
  mailer = services.events_after(:mailer, history.last_seq(:mailer))
  findings.report(mailer.broken)
  gaps = gap_in(landing, :landing) + gap_in(mailer, :mailer)
  reading = Reading { at: Clock.now(), landing: landing.events, mailer: mailer.events, gaps }
  history.add(reading) catch _ { panic("events_after has read each heading") }
}

// Returns one gap that covers all the broken events, if there are any.
fn gap_in(list: EventList, side: Side) -> List<Gap> {
  first = list.broken.first()?.span() else return []
  last = list.broken.last()?.span() else return []
  [Gap { side, span: Span { after: first.after, through: last.through }, is_open: true }]
}

fn read_list(services: Services, side: Side, edit findings: Findings) -> List<Contact> {
  list = services.contacts(side)
  findings.report(list.broken)
  list.contacts
}

pub fn everyone(
  services: Services,
  edit history: History,
  edit findings: Findings,
) -> List<Person> {
  // People are made from both lists and from every event so far, including those of earlier runs.
  claim (old history.events).size <= history.events.size
  claim every at, event in old history.events {
    event.is_sighting() or masks.is_revealed(event, history.events[at])
  }

  claim if succeeds {
    any Services.contacts(_, first) returned landing {
      any Services.contacts(_, second) returned mailer {
        first == :landing
          and second == :mailer
          and last History.identify_all(_, given) returned identified
          and given == landing.contacts + mailer.contacts
          and result == people.group(history.events, identified)
      }
    }
  }

  // The lists are read first, so that the histories have every event that shaped them.
  claim before Services.contacts(_, _) { Services.events_after never called }

  listed =
    read_list(services, :landing, edit findings) + read_list(services, :mailer, edit findings)
  catch_up(services, edit history, edit findings)
  contacts = history.identify_all(listed)
  history.reveal()
  found = people.group(history.events, contacts)
  for person in found { recall(services, person, edit history) }

  if not hidden.note(found, edit history, findings) { return found }

  history.reveal()
  people.group(history.events, contacts)
}

// A second erasure can't save the addresses that the first made unreadable, so they're looked up.
fn recall(services: Services, person: Person, edit history: History) {
  claim history.events == old history.events

  for event in erasure.leads(person.history) {
    if history.masks.names.has(event.address) { continue }

    if services.address_at(event.stamp.side, event.stamp.seq) is some(address) {
      _ = history.identify(address)
    }
  }
}
