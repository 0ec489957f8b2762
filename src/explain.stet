// Puts into words why an address may be mailed, or may not, and what's written to a service.
import printf
import ./consent { Consent }
import ./erasure { Erasure }
import ./event { Address, Event, Stamp, is_mask }
import ./people { Person }
import ./plan { Addition, Removal }
import ./standing { Grant, Reason, justifies }

pub data Explanation {
  may_mail: Bool,
  verdict: Text,
  events: List<Event>,
  drops: List<Event> = [],  // A yes shows these too, since neither service's history does.
  is_erased: Bool = false,
}

pub fn of(address: Address, everyone: [Person]) -> Explanation {
  // It says yes exactly when the standing does, and then with real events that justify the mail.
  claim if everyone.first_where(person => person.addresses.has(address)) is some(person)
      and person.standing() is :mail(grant)
      and grant.address() == address {
    result.may_mail and shows_consent(result, person, grant)
  } else {
    not result.may_mail
  }

  claim if result.is_erased {
    not result.may_mail and result.events.is_empty() and result.drops.is_empty()
  }

  person = everyone.first_where(person => person.addresses.has(address)) else {
    mask = address.masked()
    if everyone.any(other => other.addresses.has(mask)) { return erased(address) }
    return refusal(address, "neither service knows it", [])
  }

  match person.standing() {
    :mail(grant) if grant.address() == address => {
      events = in_order(evidence(grant))
      proof cited_events_suffice(events, person.history, grant)
      Explanation {
        may_mail: true,
        verdict: approval(grant),
        events,
        drops: hidden_drops(person, grant),
      }
    }
    :mail(grant) => refusal(address, "they moved to {grant.address()}", person.history)
    :no_mail(:erased) => erased(address)
    :no_mail(reason) => refusal(address, reason.text, person.history)
  }
}

pub spec fn shows_consent(explanation: Explanation, person: Person, grant: Grant) -> Bool {
  explanation.verdict == approval(grant)
    and justifies(explanation.events, grant)
    and every event in explanation.events { person.history.has(event) and event.actor is :person }
}

fn approval(grant: Grant) -> Text { "Mail {grant.address()} about {grant.topics().join(", ")}." }

// Returns the hidden events that turned off a topic which is still off.
fn hidden_drops(person: Person, grant: Grant) -> List<Event> {
  wanted = grant.topics()
  person.history.filter(
    event => event.actor is :hidden and event.kind is :topic_off(topic) and not wanted.has(topic)
  )
}

fn refusal(address: Address, reason: Str, history: [Event]) -> Explanation {
  verdict = "Don't mail {address}: {reason}."
  events = since_erasure(history).filter(event => not event.is_sighting())
  Explanation { may_mail: false, verdict, events: in_order(events) }
}

fn erased(address: Address) -> Explanation {
  Explanation { ..refusal(address, Reason.erased.text, []), is_erased: true }
}

// Leaves out all that's from before the person was erased, and the traces that say nothing.
fn since_erasure(history: [Event]) -> List<Event> {
  last = history.last_where(event => event.kind is :forgotten) else return copy history
  history.filter(event => {
    last.stamp.reading < event.stamp.reading
      and last.stamp.at < event.stamp.at
      and (event.kind is not :harmless or event.actor is :hidden)
  })
}

spec fn cites(grant: Grant, event: Event) -> Bool {
  is_part(event, grant.trail.consent)
    or grant.trail.moves.has(event)
    or (grant.renewal is some(renewal) and is_part(event, renewal))
    or any choice in grant.choices {
      match choice.basis {
        :signup(consent) => is_part(event, consent)
        :opt_in(opt_in) => event == opt_in
      }
    }
}

spec fn is_part(event: Event, consent: Consent) -> Bool {
  event == consent.signup or event == consent.confirmation
}

proof fn cited_events_suffice(shown: [Event], history: [Event], grant: Grant) {
  require justifies(history, grant), every event: Event { shown.has(event) == cites(grant, event) }
  claim justifies(shown, grant)
  claim every event in shown { history.has(event) and event.actor is :person }
}

fn evidence(grant: Grant) -> List<Event> {
  claim every event: Event { result.has(event) == cites(grant, event) }

  var events: List<Event> = [grant.trail.consent.signup, grant.trail.consent.confirmation]
  events.extend(grant.trail.moves)
  if grant.renewal is some(renewal) { events.extend([renewal.signup, renewal.confirmation]) }
  for choice in grant.choices {
    match choice.basis {
      :signup(consent) => events.extend([consent.signup, consent.confirmation])
      :opt_in(event) => events.push(event)
    }
  }

  events
}

fn in_order(events: [Event]) -> List<Event> {
  claim every event: Event { result.has(event) == events.has(event) }

  var listed = events.sorted_by(event => (event.stamp.at, event.stamp.side.name, event.stamp.seq))
  listed.dedup()
  listed
}

// Returns the verdict, and then a line for each event.
pub fn Explanation.lines(self) -> List<Text> {
  claim result.size == 1 + @events.size + @drops.size
    and result[0] == printf.replace_control_chars(@verdict)
  claim every at, event in @events { result[1 + at] == describe(event) }
  claim every at, drop in @drops { result[1 + @events.size + at] == describe(drop) }

  [printf.replace_control_chars(@verdict)] + (@events + @drops).map(event => describe(event))
}

fn describe(event: Event) -> Text {
  what = match event.kind {
    :signed_up(topics) => "signed up for [{topics.join(", ")}]"
    :confirmed(seq) => "confirmed signup #{seq}"
    :topic_on(topic) => "turned on {topic}"
    :topic_off(topic) if is_mask(topic) => "turned off a topic"
    :topic_off(topic) => "turned off {topic}"
    :address_changed(to) => "moved to {to.label()}"
    :bounced => "bounced"
    :unsubscribed => "unsubscribed"
    :erasure_requested | :erasure_taken_up => "was to be erased"
    :erased | :forgotten | :unreported => "was erased"
    :welcomed => "was welcomed"
    :unclear => "has an event that can't be read"
    :harmless => "had a change that dropped no topic"
    :sighted(_) => "was changed"
  }

  who = match event.actor {
    :person => ""
    :sync => " (by this command)"
    :other => " (not by the person)"
    :hidden => " (by an event that wasn't shown)"
  }

  doubt = if event.stamp.is_trusted { "" } else { " (its time is in doubt)" }
  Stamp { at, side, seq, .. } = event.stamp
  printf.replace_control_chars(
    "  {at} {side.name} #{seq}: {event.address.label()} {what}{who}{doubt}"
  )
}

// An erasure finds a person's lines in the log by their wording, in sync_log.subjects.
pub fn removal(removal: Removal) -> Text {
  Removal { contact, scope } = removal
  printf.replace_control_chars(match scope {
    :everything => "{contact.side.name}: remove {contact.spelling}"
    :topics(topics) => "{contact.side.name}: remove {contact.spelling} from {topics.join(", ")}"
  })
}

pub fn addition(addition: Addition) -> Text {
  Addition { side, address, topics, .. } = addition
  printf.replace_control_chars("{side.name}: add {address} to {topics.join(", ")}")
}

pub fn welcome(address: Str) -> Text { printf.replace_control_chars("mailer: welcome {address}") }

pub fn doubtful_welcome(address: Str) -> Text { "{welcome(address)} (in doubt)" }

pub fn erasure(erasure: Erasure) -> Text {
  printf.replace_control_chars("{erasure.side.name}: erase {erasure.address}")
}

pub fn cleaning(address: Address) -> Text { printf.replace_control_chars("data: erase {address}") }
