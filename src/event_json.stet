// Reads an event from the JSON that a service sent, as API.md describes it.
import json { Json, RawJson }
import time
import ./event { Actor, Address, Event, Kind, Side, Stamp, max_clock_skew }

// The name under which the services record this command's writes.
pub const own_name = "consent-sync"

// The part of an event without which it can't be placed at all.
pub data Heading is Json { seq: Int, address: Text }

// The rest of an event. Each field is read by itself, so that an odd one doesn't spoil the others.
data Details {
  at: RawJson? = none,
  by: RawJson? = none,
  kind: RawJson? = none,
  topics: RawJson? = none,
  signup_seq: RawJson? = none,
  topic: RawJson? = none,
  new_address: RawJson? = none,
}

Details is Json { kind as "type" }

fn value<T: Json + Owned>(field: RawJson?) -> T? {
  (try field).decode<T>() catch _ { none }
}

// One odd event mustn't hold up everyone else's removals, so only its heading has to be right.
pub fn read_event(raw: RawJson, side: Side, reading: Int, read_at: Moment) -> Event {
  // A blank address is nobody's, so it gives no consent and links no two people.
  claim if succeeds and result.kind is not :unclear {
    result.address != "" and if result.kind is :address_changed(to) { to != "" }
  }

  Heading { seq, address } = raw.decode<Heading>()

  // If one of these is given twice, there's no telling what the event means.
  details = raw.decode<Details>() catch _ { Details {} }
  claimed = time.parse(value<Text>(details.at) else "")
  is_trusted = claimed is some(at) and at <= read_at + max_clock_skew
  event = Event {
    stamp: Stamp { side, seq, at: claimed else read_at, is_trusted, reading },
    actor: actor_named(value<Text>(details.by) else ""),
    address: Address.read(address),
    kind: read_kind(details) else :unclear,
  }

  if event.address != "" { return event }

  // A change still shows that somebody came to the new address, though not who.
  to = event.new_address() else return Event { ..event, kind: :unclear }
  Event { ..event, address: to, actor: :other }
}

fn actor_named(name: Str) -> Actor {
  // The name that the command writes under is never the person's.
  claim if name == own_name { result is :sync }
  claim if result is :person { name == "person" }

  if name == "person" { :person } else if name == own_name { :sync } else { :other }
}

fn read_kind(details: Details) -> Kind? {
  match try value<Text>(details.kind) {
    "signed_up" => :signed_up(Frozen.of(try value<List<Text>>(details.topics)))
    "confirmed" => :confirmed(try value<Int>(details.signup_seq))
    "topic_on" => :topic_on(try value<Text>(details.topic))
    "topic_off" => :topic_off(try value<Text>(details.topic))
    "address_changed" => {
      to = Address.read(try value<Text>(details.new_address))
      if to == "" { none } else { :address_changed(to) }
    }
    "bounced" => :bounced
    "unsubscribed" => :unsubscribed
    "erased" => :erased
    "welcomed" => :welcomed
    else => none
  }
}
