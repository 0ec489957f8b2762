// The shapes in which the history is saved, in history.json.
import json { Json, RawJson }
import ./event { Actor, Address, Event, Kind, Side, Span, Stamp }
import ./event_json { read_event }
import ./masks { Masks }
import ./mentions
import ./stand_ins

// The events that were new when both services were read, exactly as they were sent. One that was
// broken then is put in its place once it's mended. One that mustn't be kept whole is a trace.
pub data Reading {
  at: Moment,
  landing: List<RawJson>,
  mailer: List<RawJson>,
  unshown: List<Unshown> = [],  // empty once it has been upgraded
  gaps: List<Gap> = [],
  traces: List<Trace> = [],
}

pub Reading is Json { omits_defaults = true }

pub fn Reading.of_traces(take traces: List<Trace>, at: Moment) -> Reading {
  Reading { at, landing: [], mailer: [], traces }
}

pub fn Reading.is_empty(self) -> Bool {
  @landing.is_empty()
    and @mailer.is_empty()
    and @unshown.is_empty()
    and @gaps.is_empty()
    and @traces.is_empty()
}

// Returns those that were sent, and then the rest. Fails if one has no number or no address.
pub fn Reading.events(self, index: Int) -> List<Event> {
  @landing.map(raw => read_event(raw, :landing, index, @at))
    + @mailer.map(raw => read_event(raw, :mailer, index, @at))
    + @traces.map(trace => trace.event(index))
}

// Keeps only what the masks allow, and returns its events, with each erased address as its mask.
// `events` are the reading's own, beginning with those that were sent.
pub fn Reading.screen(edit self, take events: List<Event>, masks: Masks) -> List<Event> {
  sent = replace(edit @landing, []) + replace(edit @mailer, [])
  self = Reading { at: @at, landing: [], mailer: [], gaps: @gaps, traces: [] }
  var kept = List<Event>()
  for at, event in take events {
    allowed = masks.screen(event) else continue

    // Nobody can tell where an address begins in free text, so any at sign may be an erased one's.
    if sent.get(at) is some(raw)
        and allowed == event
        and not mentions.has_other(raw.text(), event) {
      edit whole = if event.stamp.side == :landing { @landing } else { @mailer }
      whole.push(raw)
    } else {
      @traces.push(Trace.of(allowed))
    }

    kept.push(allowed.renamed(address => masks.key(address)))
  }

  // Dates are checked in each service's order, and the traces have come last.
  // Stand-ins have readings of their own, and keep the order in which `why` shows them.
  if not sent.is_empty() and not @traces.is_empty() {
    kept.sort_by(event => (Int(event.stamp.side), event.stamp.seq))
    @traces.sort_by(trace => (Int(trace.side), trace.seq))
  }

  kept
}

// An event with none of the fields that the command doesn't read, or one that it made itself.
pub data Trace is Json {
  side: Side,
  seq: Int,
  at: Moment,
  is_trusted: Bool,
  actor: Actor,
  address: Address,
  kind: Kind,
}
  // The file has one kind for both beginnings of an erasure, and tells them apart by their actor.
  where kind is not :erasure_taken_up

pub fn Trace.of(event: Event) -> Trace {
  Event { stamp: Stamp { side, seq, at, is_trusted, .. }, actor, address, .. } = event
  kind: Kind = if event.kind is :erasure_taken_up { :erasure_requested } else { event.kind }
  Trace { side, seq, at, is_trusted, actor, address, kind }
}

pub fn Trace.event(self, reading: Int) -> Event {
  Trace { side, seq, at, is_trusted, actor, address, .. } = self
  kind: Kind = if @kind is :erasure_requested and actor is :sync {
    :erasure_taken_up
  } else {
    @kind
  }

  Event { stamp: Stamp { side, seq, at, is_trusted, reading }, actor, address, kind }
}

// Where a reading found one service's broken events. It's read again in each run until it's closed.
pub data Gap is Json { side: Side, span: Span, is_open: Bool }

// A hidden event, as older builds saved it. It's only here so that their folders and backups open.
pub data Unshown is Json { side: Side, seq: Int, address: Text, dropped: List<Text>? = none }

fn Unshown.events(self, reading: Int, read_at: Moment) -> List<Event> {
  claim every event in result { event.stamp.at == read_at }

  found = Stamp { side: @side, seq: @seq, at: read_at, is_trusted: false, reading }
  stand_ins.of(found, Address.read(@address), @dropped)
}

// Replaces each `Unshown` with the traces of its stand-ins.
pub fn Reading.upgrade(edit self, index: Int) {
  if @unshown.is_empty() { return }

  events = replace(edit @unshown, []).flat_map(unshown => unshown.events(index, @at))
  @traces = events.map(event => Trace.of(event)) + @traces
}
