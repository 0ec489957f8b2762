// Works out which topics a person wants, each with the event in which they said so.
import ./consent { Consent, ends_consent, is_stop }
import ./event { Event, Side, Stamp }

pub type Basis = signup(Consent) | opt_in(Event)
pub data Choice { topic: Text, basis: Basis }

pub fn Choice.event(self) -> Event {
  match @basis {
    :signup(consent) => consent.signup
    :opt_in(event) => event
  }
}

// The person asked for this topic, in one of these signups or by turning it on.
pub spec fn is_asked_for(choice: Choice, consents: [Consent], history: [Event]) -> Bool {
  match choice.basis {
    :signup(consent) =>
      consents.has(consent) and consent.is_in_order() and consent.topics().has(choice.topic)
    :opt_in(event) =>
      history.has(event) and event.actor is :person and event.kind == :topic_on(choice.topic)
  }
}

fn turns_off(event: Event, topic: Str) -> Bool {
  is_stop(event) or (event.kind is :topic_off(name) and name == topic and event.actor is not :sync)
}

// A signup lists all that the person wants, so it turns off the topics that it leaves out.
fn stands(topic: Text, request: Event, consents: [Consent], history: [Event]) -> Bool {
  history.all(event => not turns_off(event, topic) or event.is_before(request))
    and consents.all(other => other.signup.is_before(request) or other.topics().has(topic))
}

// Returns one choice for each topic that's wanted, in the order of the topics' names. It needs
// every confirmed signup, fresh or not: one that can't turn a topic on can still turn one off.
pub fn wanted(consents: [Consent], history: [Event]) -> List<Choice> {
  claim every choice in result { is_asked_for(choice, consents, history) }
  claim every choice in result {
    every event in history {
      if ends_consent(event)
          or (event.kind == :topic_off(choice.topic) and event.actor is not :sync) {
        event.is_before(choice.event())
      }
    }
  }

  claim every choice in result {
    every other in consents {
      other.topics().has(choice.topic) or other.signup.is_before(choice.event())
    }
  }

  // The latest requests are the likeliest to stand, so they're tried first.
  var choices = List<Choice>(), found = Set<Text>(), tried = Set<(Side, Int)>()
  for consent in reverse consents {
    // A signup is listed again for each time that its link was followed.
    Stamp { side, seq, .. } = consent.signup.stamp
    if not consent.is_in_order() or not tried.add((side, seq)) { continue }
    for topic in consent.topics() {
      if found.has(topic) or not stands(topic, consent.signup, consents, history) { continue }

      found.add(topic)
      choices.push(Choice { topic, basis: :signup(consent) })
    }
  }

  for event in reverse history {
    :topic_on(topic) = event.kind else continue
    if event.actor is not :person or found.has(topic) { continue }
    if not stands(topic, event, consents, history) { continue }

    found.add(topic)
    choices.push(Choice { topic, basis: :opt_in(event) })
  }

  choices.sorted_by(choice => choice.topic[..])
}
