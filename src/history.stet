// Both services' events, as they were first read. The command keeps its own copy, so that an
// unsubscribe still counts after a service has forgotten it.
import json { Json, RawJson }
import time
import ./event { Actor, Address, Event, Kind, Side, Stamp, max_clock_skew }

// The name under which the services record this command's writes.
pub const own_name = "consent-sync"

// The events that were new when both services were read, exactly as they were sent.
pub data Reading {
  at: Moment,
  landing: List<RawJson>,
  mailer: List<RawJson>,
  unshown: List<Unshown> = [],
}

pub Reading is Json { omits_defaults = true }

// An event that left an address off a list, and that the service's history has passed over.
pub data Unshown is Json { side: Side, seq: Int, address: Text }

// The part of an event without which it can't be placed at all.
pub data Heading is Json { seq: Int, address: Text }

// The rest of an event. Each field is read by itself, so that an odd one doesn't spoil the others.
data Details {
  at: RawJson? = none,
  by: RawJson? = none,
  kind: RawJson? = none,
  topics: RawJson? = none,
  signup_seq: RawJson? = none,
  topic: RawJson? = none,
  new_address: RawJson? = none,
}

Details is Json { kind as "type" }

fn value<T: Json + Owned>(field: RawJson?) -> T? {
  (try field).decode<T>() catch _ { none }
}

pub type History {
  pub readonly readings: List<Reading> = [],
  pub readonly events: List<Event> = [],
  last_seqs: Map<Side, Int> = Map(),
  last_dates: Map<(Side, Address), Moment> = Map(),  // the latest that each gave for an address
}

pub fn History.new() -> History { History {} }

pub fn History.last_seq(self, side: Side) -> Int { @last_seqs.get(side) else 0 }

// Fails, and changes nothing, if an event has no number or no address.
pub fn History.add(edit self, take reading: Reading) {
  index = @readings.size
  var events = reading.landing.map(raw => read_event(raw, :landing, index, reading.at))
    + reading.mailer.map(raw => read_event(raw, :mailer, index, reading.at))
    + reading.unshown.map(unshown => stand_in(unshown, index, reading.at))
  if events.is_empty() { return }

  for edit event in events {
    @last_seqs[event.stamp.side] = max(@last_seq(event.stamp.side), event.stamp.seq)

    // A no that's dated too early would seem to come before a yes on the other service.
    if @is_backdated(event) {
      event.stamp = Stamp { ..event.stamp, at: reading.at, is_trusted: false }
    }

    if event.stamp.is_trusted { @note_date(event) }
  }

  @events.append(events)
  @readings.push(reading)
}

fn History.is_backdated(self, event: Event) -> Bool {
  Stamp { side, at, .. } = event.stamp
  event.addresses().any(address => {
    @last_dates.get((side, address)) is some(last) and at + max_clock_skew < last
  })
}

fn History.note_date(edit self, event: Event) {
  Stamp { side, at, .. } = event.stamp
  for address in event.addresses() {
    edit last = @last_dates.get_or_insert((side, address), at)
    last = max(last, at)
  }
}

// Like any event that can't be read, it may have been an unsubscribe.
fn stand_in(unshown: Unshown, reading: Int, read_at: Moment) -> Event {
  Unshown { side, seq, address } = unshown
  Event {
    stamp: Stamp { side, seq, at: read_at, is_trusted: false, reading },
    actor: :other,
    address: Address.read(address),
    kind: :unreadable,
  }
}

// One odd event mustn't hold up everyone else's removals, so only its heading has to be right.
fn read_event(raw: RawJson, side: Side, reading: Int, read_at: Moment) -> Event {
  // A blank address is nobody's, so it gives no consent and links no two people.
  claim if succeeds and result.kind is not :unreadable {
    result.address != "" and if result.kind is :address_changed(to) { to != "" }
  }

  Heading { seq, address } = raw.decode<Heading>()

  // If one of these is given twice, there's no telling what the event means.
  details = raw.decode<Details>() catch _ { Details {} }
  claimed = time.parse(value<Text>(details.at) else "")
  is_trusted = claimed is some(at) and at <= read_at + max_clock_skew
  event = Event {
    stamp: Stamp { side, seq, at: claimed else read_at, is_trusted, reading },
    actor: actor_named(value<Text>(details.by) else ""),
    address: Address.read(address),
    kind: read_kind(details) else :unreadable,
  }

  if event.address != "" { return event }

  // A change still shows that somebody came to the new address, though not who.
  to = event.new_address() else return Event { ..event, kind: :unreadable }
  Event { ..event, address: to, actor: :other }
}

fn actor_named(name: Str) -> Actor {
  // The name that the command writes under is never the person's.
  claim if name == own_name { result is :sync }
  claim if result is :person { name == "person" }

  if name == "person" { :person } else if name == own_name { :sync } else { :other }
}

fn read_kind(details: Details) -> Kind? {
  match try value<Text>(details.kind) {
    "signed_up" => :signed_up(Frozen.of(try value<List<Text>>(details.topics)))
    "confirmed" => :confirmed(try value<Int>(details.signup_seq))
    "topic_on" => :topic_on(try value<Text>(details.topic))
    "topic_off" => :topic_off(try value<Text>(details.topic))
    "address_changed" => {
      to = Address.read(try value<Text>(details.new_address))
      if to == "" { none } else { :address_changed(to) }
    }
    "bounced" => :bounced
    "unsubscribed" => :unsubscribed
    "welcomed" => :welcomed
    else => none
  }
}
