// Merges one person's history from both services into a standing: mail them, or don't.
import ./consent { Consent, ends_consent, is_confirmed, is_genuine, is_stop }
import ./erasure
import ./event { Address, Event }
import ./topics { Choice }
import ./trail { Trail }

pub table Reason   | text: Str {
  never_confirmed  | "there's no confirmed signup"
  unsubscribed     | "they unsubscribed, and have no confirmed signup that's certainly later"
  unclear_event    | "an event that can't be read, or wasn't shown, may have been an unsubscribe"
  address_in_doubt | "no address is certainly both their latest and their own choice"
  address_left     | "the address they moved to was unsubscribed, and needs a signup of its own"
  bounced          | "their address bounced"
  no_topics        | "there's no topic that they certainly want"
  erased           | "they were erased"
  unexplained      | "a service has taken them off its list, by an event that it hasn't shown"
}

// The right to mail someone, with the events that give it.
pub data Grant {
  trail: Trail,
  // A signup at the current address itself, if that address has ever bounced or unsubscribed.
  renewal: Consent?,
  choices: List<Choice>,
}

pub type Standing = mail(Grant) | no_mail(Reason)

pub fn Grant.address(self) -> Address { @trail.address() }

pub fn Grant.topics(self) -> List<Text> { @choices.map(choice => choice.topic) }

// These events alone show the person's own consent to the grant's address, and to each topic.
pub spec fn justifies(events: [Event], grant: Grant) -> Bool {
  is_genuine(events, grant.trail.consent)
    and trail.is_unbroken(events, grant.trail)
    and ends_at(grant.trail, grant.address())
    and (if grant.renewal is some(renewal) { is_genuine(events, renewal) })
    and (every choice in grant.choices { is_own_choice(events, choice) })
    and every topic in grant.topics() {
      any choice in grant.choices { choice.topic == topic }
    }
}

spec fn ends_at(path: Trail, address: Address) -> Bool {
  match path.moves.last() {
    some(move) => move.kind == :address_changed(address)
    none => path.consent.signup.address == address
  }
}

// A bounce counts even in the command's name, since it may be the welcome that bounced.
fn closes(event: Event, address: Address) -> Bool {
  event.address == address and (is_stop(event) or event.kind is :bounced)
}

fn reopens(consent: Consent, address: Address, history: [Event]) -> Bool {
  consent.signup.address == address
    and consent.is_in_order()
    and history.all(event => not closes(event, address) or event.is_before(consent.signup))
}

// Explains why none of a person's signups is fresh.
fn lapse(history: [Event]) -> Reason {
  stops = history.filter(event => is_stop(event))
  if stops.any(stop => stop.kind is not :unclear) { return :unsubscribed }
  if stops.is_empty() { :never_confirmed } else { :unclear_event }
}

// `history` has the events at all of one person's addresses, in any order.
pub fn of(history: [Event]) -> Standing {
  claim if result is :mail(grant) { justifies(history, grant) }

  // Nobody is mailed without their own confirmed signup, made certainly after every unsubscribe
  // and erasure.
  claim if result is :mail(grant) {
    is_genuine(history, grant.trail.consent) and every event in history {
      if ends_consent(event) { event.is_before(grant.trail.consent.signup) }
    }
  }

  // Their own changes lead from that signup to the address, and none leads away from it later.
  claim if result is :mail(grant) {
    trail.is_unbroken(history, grant.trail) and every event in history {
      if event.kind is :address_changed(to) and to != grant.address() and event.actor is not :sync {
        event.is_before(grant.trail.arrival())
      }
    }
  }

  // Nor is there a later confirmed signup at another address, fresh or not.
  claim if result is :mail(grant) {
    every other: Consent {
      if is_confirmed(history, other) { trail.outlasts(grant.trail, other) }
    }
  }

  // A mailbox that unsubscribed or bounced is never reached by way of another one's signup.
  claim if result is :mail(grant) {
    every event in history {
      if event.address == grant.address() and (event.kind is :bounced or ends_consent(event)) {
        grant.renewal is some(renewal)
          and is_genuine(history, renewal)
          and renewal.signup.address == event.address
          and event.is_before(renewal.signup)
      }
    }
  }

  // They asked for each topic themselves, certainly after each time that it was turned off.
  claim if result is :mail(grant) {
    every choice in grant.choices {
      is_own_choice(history, choice) and every event in history {
        if ends_consent(event)
            or (event.kind == :topic_off(choice.topic) and event.actor is not :sync) {
          event.is_before(choice.event())
        }
      }
    }
  }

  // They also asked for it certainly after each confirmed signup that left it out, fresh or not.
  claim if result is :mail(grant) {
    every choice in grant.choices {
      every other: Consent {
        if is_confirmed(history, other) and other.signup.kind is :signed_up(listed) {
          listed.has(choice.topic) or other.signup.is_before(choice.event())
        }
      }
    }
  }

  // The times above are those of forms and changes, and never of a link, which anyone may follow.
  claim if result is :mail(grant) {
    grant.trail.arrival().kind is :signed_up(_) | :address_changed(_)
      and every choice in grant.choices { choice.event().kind is :signed_up(_) | :topic_on(_) }
  }

  // Nobody is mailed once `erase` has been asked for them, or at an address that's unreadable.
  claim if (any event in history { event.kind is :erasure_requested }) {
    result is :no_mail(:erased)
  }

  claim if result is :mail(grant) { not grant.address().is_masked() }

  // Nobody is erased unless that was asked for, by the command line or by a service.
  claim if result is :no_mail(:erased) {
    any event in history { event.kind is :erased | :erasure_requested }
  }

  if erasure.is_pending(history) { return :no_mail(:erased) }

  consents = consent.all_in(history)
  if not consents.any(consent => consent.is_fresh(history)) { return :no_mail(lapse(history)) }

  current = trail.current(consents, history) else return :no_mail(:address_in_doubt)
  address = current.address()
  if address.is_masked() { return :no_mail(:address_in_doubt) }

  var renewal: Consent? = none
  if history.last_where(event => closes(event, address)) is some(closing) {
    renewal = consents.last_where(consent => reopens(consent, address, history))
    if renewal is none {
      return :no_mail(if closing.kind is :bounced { :bounced } else { :address_left })
    }
  }

  choices = topics.wanted(consents, history)
  if choices.is_empty() { return :no_mail(:no_topics) }

  :mail(Grant { trail: current, renewal, choices })
}

spec fn is_own_choice(history: [Event], choice: Choice) -> Bool {
  match choice.basis {
    :signup(consent) => is_genuine(history, consent)
      and consent.signup.kind is :signed_up(listed)
      and listed.has(choice.topic)
    :opt_in(event) =>
      history.has(event) and event.actor is :person and event.kind == :topic_on(choice.topic)
  }
}
