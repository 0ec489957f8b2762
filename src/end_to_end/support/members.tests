// A model of what people want, for the generated tests. It shares no rule's code with the command.
import random { Rng }
import server/scenarios { Peers }
import /src/event { Side }
import /src/stories { pick }
import ./acts { happen }
import ./commands { lists, on_both }
import ./fakes { Entry, World }

with scenarios
with Peers = World.new()

pub type Topic = news | offers

// What one person wants, by their own acts.
pub data Member {
  name: Text,
  moves: Int = 0,
  is_subscribed: Bool = false,
  wanted: Set<Text> = Set(),
}

pub fn Member.address(self) -> Text { "{@name}{@moves}@x" }

// Returns what both lists should have for the person, if anything.
pub fn Member.listing(self) -> Text? {
  if not @is_subscribed or @wanted.is_empty() { return none }
  "{@address()}:{@wanted.keys().sorted().join(",")}"
}

// The person does something on this service. `after_each` is called after each of its events.
pub fn Member.act(edit self, edit rng: Rng, side: Side, after_each: fn(edit Rng)) {
  topic = pick(edit rng, Topic.all).name
  kind = pick(edit rng, [
    "confirmed", "confirmed", "topic_on", "topic_off", "address_changed", "unsubscribed",
  ])
  var entry = Entry { address: @address(), kind, topic, topics: [topic] }
  match kind {
    "confirmed" => {
      entry.signup_seq = Peers.record(side.name, Entry { ..entry, kind: "signed_up" }, Clock.now())
      after_each(edit rng)
      @is_subscribed = true
      @wanted = Set.of(entry.topics)
    }
    "topic_on" => { @wanted.add(topic) }
    "topic_off" => @wanted.retain(other => other != topic)
    "address_changed" => {
      @moves += 1
      entry.new_address = @address()
    }
    else => @is_subscribed = false
  }

  happen(side.name, entry)
  after_each(edit rng)
}

pub fn list_of(members: [Member]) -> Text {
  members.filter_map(member => member.listing()).join(" ")
}

// Both lists have to be as the members want, with one welcome for each who has ever been on them.
pub fn expect_lists_and_welcomes(members: [Member], edit ever_mailed: Set<Text>) {
  expect lists() == on_both(list_of(members))
  for member in members {
    if member.listing() is not none { ever_mailed.add(member.name) }
  }

  expect Peers.welcomed.size == ever_mailed.size
}
