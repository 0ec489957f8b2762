// Makes the events that count in place of a hidden one, which a service's history has passed over.
import ./event { Address, Event, Stamp }

// `dropped` has the wanted topics that its contact lacked, or is none if that was off its list.
// There's always at least one, so that the contact is only judged when it's first found.
pub fn of(found: Stamp, address: Address, dropped: List<Text>?) -> List<Event> {
  claim not result.is_empty()

  // Each dropped topic has an event that counts as a no, from when it was found.
  claim if dropped is some(names) {
    every name in names {
      any no in result {
        no.kind == :topic_off(name) and no.actor is not :sync and no.stamp == found
      }
    }
  }

  event = Event { stamp: found, actor: :other, address, kind: :unclear }
  topics = dropped else return [event]
  if topics.is_empty() { return [Event { ..event, actor: :hidden, kind: :harmless }] }
  topics.map(topic => Event { ..event, actor: :hidden, kind: :topic_off(topic) })
}
