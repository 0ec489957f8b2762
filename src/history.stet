// Both services' events, as they were first read. The command keeps its own copy, so that an
// unsubscribe still counts after a service has forgotten it.
import json { Json, RawJson }
import time
import ./event { Actor, Address, Event, Kind, Side, Stamp, max_clock_skew }

// The name under which the services record this command's writes.
pub const own_name = "consent-sync"

// The events that were new when both services were read, exactly as they were sent.
pub data Reading is Json { at: Moment, landing: List<RawJson>, mailer: List<RawJson> }

// The part of an event without which it can't be placed at all.
pub data Heading is Json { seq: Int, address: Text }

pub type History {
  pub readonly readings: List<Reading> = [],
  pub readonly events: List<Event> = [],
  last_seqs: Map<Side, Int> = Map(),
}

pub fn History.new() -> History { History {} }

pub fn History.last_seq(self, side: Side) -> Int { @last_seqs.get(side) else 0 }

// Fails, and changes nothing, if an event has no number or no address.
pub fn History.add(edit self, take reading: Reading) {
  index = @readings.size
  events = reading.landing.map(raw => read_event(raw, :landing, index, reading.at))
    + reading.mailer.map(raw => read_event(raw, :mailer, index, reading.at))
  if events.is_empty() { return }

  for event in events { @last_seqs[event.stamp.side] = event.stamp.seq }
  @events.append(events)
  @readings.push(reading)
}

// One odd event mustn't hold up everyone else's removals, so only its heading has to be right.
fn read_event(raw: RawJson, side: Side, reading: Int, read_at: Moment) -> Event {
  Heading { seq, address } = raw.decode<Heading>()
  document = json.parse(raw.text())
  fields = document.root()
  claimed = time.parse(fields.at("at").as_text() else "")
  is_trusted = claimed is some(at) and at <= read_at + max_clock_skew
  Event {
    stamp: Stamp { side, seq, at: claimed else read_at, is_trusted, reading },
    actor: actor_named(fields.at("by").as_text() else ""),
    address: Address.read(address),
    kind: read_kind(fields) else :unreadable,
  }
}

fn actor_named(name: Str) -> Actor {
  // The name that the command writes under is never the person's.
  claim if name == own_name { result is :sync }
  claim if result is :person { name == "person" }

  if name == "person" { :person } else if name == own_name { :sync } else { :other }
}

fn read_kind(fields: json.Node) -> Kind? {
  match try fields.at("type").as_text() {
    "signed_up" => :signed_up(fields.at("topics").decode<List<Text>>() catch _ { return none })
    "confirmed" => :confirmed(try fields.at("signup_seq").as_int())
    "topic_on" => :topic_on(try fields.at("topic").as_text())
    "topic_off" => :topic_off(try fields.at("topic").as_text())
    "address_changed" => {
      to = Address.read(try fields.at("new_address").as_text())

      // Otherwise everyone whose address a service blanks would become one person.
      if to == "" { none } else { :address_changed(to) }
    }
    "bounced" => :bounced
    "unsubscribed" => :unsubscribed
    "welcomed" => :welcomed
    else => none
  }
}
