// Builds histories for tests.
import random { Rng }
import ./event { Actor, Address, Event, Kind, Side, Stamp }
import ./people { Contact }

// Each event happens an hour after the one before, unless `gap` says otherwise.
pub data Story { events: List<Event> = [], now: Moment = Moment.epoch() }

// Returns the event's number.
pub fn Story.add(
  edit self,
  side: Side,
  address: Str,
  kind: Kind,
  actor: Actor = :person,
  gap: Duration = 1h,
) -> Int {
  @now += gap
  seq = @events.size + 1
  stamp = Stamp { side, seq, at: @now, is_trusted: true, reading: 0 }
  @events.push(Event { stamp, actor, address: Address.read(address), kind })
  seq
}

// Signs up on the landing page, and confirms an hour later.
pub fn Story.join(edit self, address: Str, topics: List<Text> = ["news"], gap: Duration = 1h) {
  signup = @add(:landing, address, :signed_up(Frozen.of(topics)), gap: gap)
  _ = @add(:landing, address, :confirmed(signup))
}

pub fn Story.move(edit self, from: Str, to: Str, side: Side = :landing, gap: Duration = 1h) {
  _ = @add(side, from, :address_changed(Address.read(to)), gap: gap)
}

pub fn joined(address: Str) -> Story {
  var story = Story {}
  story.join(address)
  story
}

// Returns the mailer's first event, an hour into 1970.
pub fn event_of(address: Str, kind: Kind) -> Event {
  var story = Story {}
  _ = story.add(:mailer, address, kind)
  story.events[0]
}

pub fn subscriber(
  side: Side,
  spelling: Str,
  version: Int,
  topics: List<Text> = ["news"],
) -> Contact {
  Contact { side, address: Address.read(spelling), spelling, is_subscribed: true, topics, version }
}

pub fn pick<T: Copy>(edit rng: Rng, choices: [T]) -> T { choices[rng.below(choices.size)] }
