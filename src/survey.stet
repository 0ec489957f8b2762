// Reads both services, to learn where everyone stands.
import ./history { History, Reading }
import ./people { Person }
import ./services { Services }

// Adds the events that are new on either service.
pub fn catch_up(services: Services, edit history: History) {
  landing = services.events_after(:landing, history.last_seq(:landing))
  mailer = services.events_after(:mailer, history.last_seq(:mailer))
  history.add(Reading { at: Clock.now(), landing, mailer }) catch _ {
    panic("events_after has read each heading")
  }
}

pub fn everyone(services: Services, edit history: History) -> List<Person> {
  // The lists are read first, so that the histories have every event that shaped them.
  contacts = services.contacts(:landing) + services.contacts(:mailer)
  catch_up(services, edit history)
  people.group(history.events, contacts)
}
