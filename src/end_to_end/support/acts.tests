// What people and staff do on the two fake services.
import server/scenarios { Peers, wait }
import ./fakes { Entry, World }

with scenarios
with Peers = World.new()

// Records an event now, and lets enough time pass that the next one is certainly later.
pub fn happen(side: Str, entry: Entry) {
  _ = Peers.record(side, entry, Clock.now())
  wait(10m)
}

// The event changes its contact, but the history ends before it.
pub fn happen_ahead(side: Str, entry: Entry) {
  Peers.hold_back(side, entry, Clock.now())
  wait(10m)
}

// The service's history leaves this event out, and goes on past it.
pub fn happen_unseen(side: Str, entry: Entry) {
  happen(side, entry)
  Peers.hide_last_event(side)
  happen(side, Entry { address: "zed@x", kind: "signed_up" })
}

// Signs up and confirms, and lets no time pass.
pub fn join_now(side: Str, address: Text, topics: List<Text>) {
  signup_seq = Peers.record(side, Entry { address, kind: "signed_up", topics }, Clock.now())
  _ = Peers.record(side, Entry { address, kind: "confirmed", signup_seq, topics }, Clock.now())
}

pub fn join(address: Text, topics: List<Text> = ["news"]) {
  join_now("landing", address, topics)
  wait(10m)
}

// Sends the landing page's form, and returns the event of following its link.
pub fn send_form(address: Text, topics: List<Text>) -> Entry {
  signup_seq = Peers.record("landing", Entry { address, kind: "signed_up", topics }, Clock.now())
  Entry { address, kind: "confirmed", signup_seq, topics }
}

pub fn leave(side: Str, address: Text) { happen(side, Entry { address, kind: "unsubscribed" }) }

pub fn move(side: Str, address: Text, new_address: Text) {
  happen(side, Entry { address, kind: "address_changed", new_address })
}

pub fn turning(way: Str, topic: Text) -> Entry {
  Entry { address: "ann@x", kind: "topic_{way}", topic }
}

// Staff put the address on the mailer's list by hand.
pub fn import_by_hand(address: Text, topics: List<Text> = ["news"]) {
  happen("mailer", Entry { address, kind: "confirmed", by: "staff", topics })
}

pub fn erase_by_hand(side: Str, address: Text) {
  happen(side, Entry { address, kind: "erased", by: "staff" })
}
