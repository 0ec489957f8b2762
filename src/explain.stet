// Puts into words why an address may be mailed, or may not, and what's written to a service.
import printf
import ./event { Address, Event }
import ./people { Person }
import ./plan { Addition, Removal }
import ./standing { Grant }

pub data Explanation { may_mail: Bool, lines: List<Text> }

pub fn of(address: Address, everyone: [Person]) -> Explanation {
  person = everyone.first_where(person => person.addresses.has(address))
    else return explanation(false, "Don't mail {address}: neither service knows it.", [])
  match person.standing() {
    :mail(grant) if grant.address() == address =>
      explanation(true, "Mail {address} about {grant.topics().join(", ")}.", evidence(grant))
    :mail(grant) =>
      explanation(false, "Don't mail {address}: they moved to {grant.address()}.", person.history)
    :no_mail(reason) => explanation(false, "Don't mail {address}: {reason.text}.", person.history)
  }
}

fn evidence(grant: Grant) -> List<Event> {
  var events: List<Event> = [grant.trail.consent.signup, grant.trail.consent.confirmation]
  events.extend(grant.trail.moves)
  if grant.renewal is some(renewal) { events.extend([renewal.signup, renewal.confirmation]) }
  for choice in grant.choices {
    match choice.basis {
      :signup(consent) => events.extend([consent.signup, consent.confirmation])
      :opt_in(event) => events.push(event)
    }
  }

  events
}

fn explanation(may_mail: Bool, verdict: Text, events: [Event]) -> Explanation {
  var listed = events.sorted_by(event => (event.stamp.at, event.stamp.side.name, event.stamp.seq))
  listed.dedup()
  lines = [verdict] + listed.map(event => describe(event))
  Explanation { may_mail, lines: lines.map(line => printf.replace_control_chars(line)) }
}

fn describe(event: Event) -> Text {
  what = match event.kind {
    :signed_up(topics) => "signed up for [{topics.join(", ")}]"
    :confirmed(seq) => "confirmed signup #{seq}"
    :topic_on(topic) => "turned on {topic}"
    :topic_off(topic) => "turned off {topic}"
    :address_changed(to) => "moved to {to}"
    :bounced => "bounced"
    :unsubscribed => "unsubscribed"
    :welcomed => "was welcomed"
    :unreadable => "has an event that can't be read"
  }

  who = match event.actor {
    :person => ""
    :sync => " (by this command)"
    :other => " (not by the person)"
  }

  doubt = if event.stamp.is_trusted { "" } else { " (its time is in doubt)" }
  "  {event.stamp.at} {event.stamp.side.name} #{event.stamp.seq}: {event.address} {what}{who}{doubt}"
}

pub fn removal(removal: Removal) -> Text {
  Removal { contact, scope } = removal
  printf.replace_control_chars(match scope {
    :everything => "{contact.side.name}: remove {contact.spelling}"
    :topics(topics) => "{contact.side.name}: remove {contact.spelling} from {topics.join(", ")}"
  })
}

pub fn addition(addition: Addition) -> Text {
  Addition { side, address, topics, .. } = addition
  printf.replace_control_chars("{side.name}: add {address} to {topics.join(", ")}")
}

pub fn welcome(address: Str) -> Text { printf.replace_control_chars("mailer: welcome {address}") }
