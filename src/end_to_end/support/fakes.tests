// The two services as API.md describes them, for tests that run the real main.
import json { Json }
import server/scenarios { FakeResponse, PeerRequest, Peers }

pub data Listing is Json { address: Text, subscribed: Bool, topics: List<Text>, version: Int }

pub data Entry {
  address: Text,
  kind: Text,
  by: Text = "person",
  topics: List<Text> = [],
  topic: Text = "",
  signup_seq: Int = 0,
  new_address: Text = "",
  name: Text = "",  // The command doesn't read this.
  seq: Int = 0,
  at: Moment = Moment.epoch(),
}

pub Entry is Json { kind as "type" }

// These fields of a record are sent with this JSON as their value, or are left out if it's none.
pub data Flaw { fields: List<Text>, value: Text? = "null" }

fn garbled(record: Str, flaw: Flaw?) -> Text {
  Flaw { fields, value } = flaw else return record
  var text: Text = record
  for field in fields {
    wrong = if value is some(given) { "\"{field}\":{given}," } else { "" }
    text = text.replace("\"{field}\":", "{wrong}\"true_{field}\":")
  }

  text
}

pub data Service {
  events: List<Entry> = [],
  last_seq: Int = 0,
  held_back: List<Entry> = [],  // the newest events, which the history hasn't reached
  list: Map<Text, Listing> = Map(),
  event_flaws: Map<Int, Flaw> = Map(),
  contact_flaws: Map<Text, Flaw> = Map(),
  page_size: Size = 5,
  seq_step: Int = 1,
  // It erases an address, and leaves the event for the test to add.
  is_slow_to_report: Bool = false,
  hides_erased: Bool = false,  // It leaves out an erased address's earlier events.
}

// Adds the event to the history, changes the list to match, and returns the event's number.
fn Service.record(edit self, entry: Entry, at: Moment) -> Int {
  if entry.kind == "erased" { @delete(entry.address) }

  @held_back.clear()
  @last_seq += @seq_step
  @events.push(Entry { ..entry, seq: @last_seq, at: Moment.from_seconds(at.seconds()) })
  if entry.kind is "signed_up" | "welcomed" | "erased" { return @last_seq }

  blank = Listing { address: entry.address, subscribed: false, topics: [], version: 0 }
  var listing = Listing { ..@list.get(entry.address) else blank, version: @last_seq }
  match entry.kind {
    "confirmed" => {
      listing.subscribed = true
      listing.topics = entry.topics
    }
    "topic_on" => listing.topics.push_unique(entry.topic)
    "topic_off" => listing.topics.retain(topic => topic != entry.topic)
    "address_changed" => {
      @list[entry.new_address] = Listing { ..listing, address: entry.new_address }
      listing.subscribed = false
    }
    else => listing.subscribed = false
  }

  @list[entry.address] = listing
  @last_seq
}

fn Service.delete(edit self, address: Str) {
  @list.retain((other, _) => not other.equals_no_case_ascii(address))
  if @hides_erased {
    @events.retain(entry => not entry.address.equals_no_case_ascii(address))
  }
}

fn Service.read(self, request: PeerRequest) -> FakeResponse {
  if request.route == ["GET", "events"] {
    after = (request.query.get("after") else "").to_int() else return FakeResponse { status: 400 }
    events = @events
      .filter(entry => entry.seq > after)
      .first_items(@page_size)
      .map(entry => garbled(json.encode(entry), @event_flaws.get(entry.seq)))
    last_seq = @last_seq - @held_back.size * @seq_step
    body = json.object().put("last_seq", last_seq).raw_list("events", events).finish()
    return FakeResponse { body }
  }

  start = (request.query.get("page") else "0").to_int() else return FakeResponse { status: 400 }
  listings = @list.values()[start..]
    .first_items(@page_size)
    .map(listing => garbled(json.encode(listing), @contact_flaws.get(listing.address)))
  var page = json.object().raw_list("contacts", listings)
  if start + @page_size < @list.size { page = page.put("next", "{start + @page_size}") }
  FakeResponse { body: page.finish() }
}

data Write is Json { by: Text, address: Text, topics: List<Text>?, if_version: Int? }

fn Service.remove(edit self, write: Write, at: Moment) -> FakeResponse {
  Write { by, address, .. } = write
  if not @list.has(address) { return FakeResponse { status: 404 } }

  if write.topics is some(topics) {
    for topic in topics {
      _ = @record(Entry { address, kind: "topic_off", by, topic }, at)
    }
  } else {
    _ = @record(Entry { address, kind: "unsubscribed", by }, at)
  }

  FakeResponse {}
}

// The history shows the write as a confirmed signup, which would pass for consent but for its `by`.
fn Service.subscribe(edit self, write: Write, at: Moment, signed_up_at: Moment?) -> FakeResponse {
  Write { by, address, .. } = write
  topics = write.topics else return FakeResponse { status: 400 }
  if @list.get(address)?.version != write.if_version { return FakeResponse { status: 409 } }

  // An address that unsubscribed here is only put back for a signup that came after that.
  left = @events.last_where(
    entry => entry.address == address and entry.kind == "unsubscribed" and entry.by != by
  )
  if left is some(entry) { expect signed_up_at is some(time) and entry.at <= time }

  signup_seq = @record(Entry { address, kind: "signed_up", by, topics }, at)
  _ = @record(Entry { address, kind: "confirmed", by, topics, signup_seq }, at)
  FakeResponse {}
}

// An event that's recorded as soon as the services have been asked for this many writes.
data Cue { write_count: Int, side: Text, entry: Entry, flaw: Flaw? }

pub shared type World {
  services: Map<Text, Service> = Map(),
  broken: Map<Text, Int> = Map(),       // A write with this address or action gets this status.
  delays: Map<Text, Duration> = Map(),  // Such a write, as `writes` has it, fails after this long.
  accepts_retries: Bool = false,
  signups: Map<Text, Moment> = Map(),  // when each address last signed up
  cue: Cue? = none,
  outage_at: Int? = none,  // Both services are down once they've been asked for this many writes.
  pub readonly writes: List<Text> = [],  // each that was asked for, as in "mailer removals ann@x"
  pub readonly times: Map<Text, Moment> = Map(),  // when each was first asked for
  pub readonly reads: Int = 0,
  pub readonly welcomed: List<Text> = [],
}

pub fn World.new() -> World {
  World { services: Map.of_pairs([("landing", Service {}), ("mailer", Service {})]) }
}

pub World is Peers {
  fn respond(edit self, request: PeerRequest) -> FakeResponse {
    expect request.header("authorization") == "Bearer {request.peer}-token"
    if @outage_at == @writes.size { return FakeResponse { status: 500 } }

    match request.route {
      ["GET", "events" | "contacts"] => {
        @reads += 1
        @services[request.peer].read(request)
      }
      ["POST", action] => {
        write = json.try_decode<Write>(request.body) else return FakeResponse { status: 400 }
        expect write.by == "consent-sync"
        name = "{request.peer} {action} {write.address}"
        response = if @delays.get(name) is some(delay)
            and not (@accepts_retries and @times.has(name)) {
          FakeResponse { status: 500, delay_ms: delay.ms() }
        } else {
          @perform(action, write, request)
        }

        @writes.push(name)
        if not @times.has(name) { @times[name] = request.at }
        if (copy @cue) is some(cue) and cue.write_count == @writes.size {
          _ = @record(cue.side, cue.entry, request.at)
          if cue.flaw is some(flaw) { @garble_last_event(cue.side, flaw) }
        }

        response
      }
      else => FakeResponse { status: 404 }
    }
  }
}

fn World.perform(edit self, action: Str, write: Write, request: PeerRequest) -> FakeResponse {
  if (@broken.get(write.address)
        else @broken.get(action)
        else @broken.get("{request.peer} {action}"))
      is some(status) {
    return FakeResponse { status }
  }

  match action {
    "removals" => @services[request.peer].remove(write, request.at)
    "subscriptions" =>
      @services[request.peer].subscribe(write, request.at, @signups.get(write.address))
    "erasures" if @services[request.peer].is_slow_to_report => {
      @delete_with_no_event(request.peer, write.address)
      FakeResponse {}
    }
    "erasures" => {
      entry = Entry { address: write.address, kind: "erased", by: write.by }
      _ = @services[request.peer].record(entry, request.at)
      FakeResponse {}
    }
    "welcomes" if request.peer == "mailer" => @welcome(write)
    else => FakeResponse { status: 404 }
  }
}

// In these tests, the first letters of an address say whose it is: ann@x and anna@y are one
// person's. A plus tag makes it somebody else's.
fn have_one_owner(first: Str, second: Str) -> Bool {
  first.first_bytes(3) == second.first_bytes(3) and first.has('+') == second.has('+')
}

// It leaves no event, so only the command's own marks can prevent a repeat.
fn World.welcome(edit self, write: Write) -> FakeResponse {
  listing = @services["mailer"].list.get(write.address) else return FakeResponse { status: 404 }
  if listing.version != write.if_version { return FakeResponse { status: 409 } }

  expect listing.subscribed
  expect not @welcomed.any(address => have_one_owner(address, write.address))
  @welcomed.push(write.address)
  FakeResponse {}
}

pub fn World.record(edit self, side: Str, entry: Entry, at: Moment) -> Int {
  if entry.kind == "signed_up" { @signups[entry.address] = at }
  @services[side].record(entry, at)
}

pub fn World.record_in_history_only(edit self, side: Str, entry: Entry, at: Moment) {
  list = @services[side].list
  _ = @record(side, entry, at)
  @services[side].list = list
}

// Returns who's subscribed, as in "ann@x:news,offers bob@x:news".
pub fn World.list(self, side: Str) -> Text {
  subscribed = @services[side].list.values().filter(listing => listing.subscribed)
  subscribed
    .map(listing => "{listing.address}:{listing.topics.sorted().join(",")}")
    .sorted()
    .join(" ")
}

// Returns every contact's address, whether or not it's subscribed.
pub fn World.contacts(self, side: Str) -> Text { @services[side].list.keys().sorted().join(" ") }

pub fn World.hide_erased_events(edit self) {
  for side in ["landing", "mailer"] { @services[side].hides_erased = true }
}

pub fn World.hides_erased(self) -> Bool { @services["landing"].hides_erased }

pub fn World.report_no_erasures(edit self, side: Str) { @services[side].is_slow_to_report = true }

pub fn World.forget_events(edit self, side: Str) { @services[side].events.clear() }

pub fn World.forget_events_of(edit self, side: Str, address: Str) {
  @services[side].events.retain(entry => entry.address != address)
}

pub fn World.hide_last_event(edit self, side: Str) { _ = @services[side].events.pop() }

// Records an event that changes its contact, while the history ends before it. The service's next
// ordinary event passes it over.
pub fn World.hold_back(edit self, side: Str, entry: Entry, at: Moment) {
  earlier = @services[side].held_back
  _ = @record(side, entry, at)
  edit service = @services[side]
  service.held_back = earlier + [service.events.pop() else panic("it was just recorded")]
}

pub fn World.show_held_back(edit self, side: Str) {
  edit service = @services[side]
  service.events.append(replace(edit service.held_back, []))
}

pub fn World.is_behind(self, side: Str) -> Bool { not @services[side].held_back.is_empty() }

// Returns each contact whose last event the history doesn't show.
pub fn World.hidden_contacts(self, side: Str) -> List<Listing> {
  Service { list, events, .. } = @services[side]
  list.values().filter(listing => not events.any(entry => entry.seq == listing.version))
}

pub fn World.delete_with_no_event(edit self, side: Str, address: Str) {
  @services[side].delete(address)
}

// An unconfirmed form changes nothing else.
pub fn World.raise_version(edit self, side: Str, address: Str) {
  edit service = @services[side]
  if edit service.list.get(address) is some(listing) { listing.version = service.last_seq }
}

pub fn World.garble_last_event(edit self, side: Str, flaw: Flaw) {
  edit service = @services[side]
  service.event_flaws[service.last_seq] = flaw
}

pub fn World.garble_contact(edit self, side: Str, address: Str, flaw: Flaw) {
  @services[side].contact_flaws[address] = flaw
}

pub fn World.mend_records(edit self, side: Str) {
  @services[side].event_flaws = Map()
  @services[side].contact_flaws = Map()
}

pub fn World.set_paging(edit self, side: Str, page_size: Size, seq_step: Int) {
  @services[side].page_size = page_size
  @services[side].seq_step = seq_step
}

pub fn World.break_address(edit self, address: Str, status: Int) { @broken[address] = status }

pub fn World.break_action(edit self, action: Str, status: Int) { @broken[action] = status }

pub fn World.delay_removal(edit self, side: Str, address: Str, delay: Duration?) {
  name = "{side} removals {address}"
  if delay is some(time) { @delays[name] = time } else { _ = @delays.swap_remove(name) }
}

pub fn World.delay_first_attempts_only(edit self) { @accepts_retries = true }

pub fn World.accept_all_writes(edit self) { @broken = Map() }

// Records the event just after `count` more writes. Returns how many there will have been in all.
pub fn World.record_after_writes(
  edit self,
  count: Int,
  side: Str,
  entry: Entry,
  flaw: Flaw? = none,
) -> Int {
  write_count = @writes.size + count
  @cue = Cue { write_count, side, entry, flaw }
  write_count
}

pub fn World.go_down_after_writes(edit self, count: Int) { @outage_at = @writes.size + count }

pub fn World.come_back(edit self) { @outage_at = none }
