// Both services' events, as they were first read. The command keeps its own copy, so that an
// unsubscribe still counts after a service has forgotten it.
import json { RawJson }
import ./erasure_records
import ./event { Address, Event, Side, Stamp, max_clock_skew }
import ./gaps
import ./masks { Masks }
import ./people { Contact }
import ./reading { Reading, Trace }

pub type History {
  pub readonly readings: List<Reading> = [],
  pub readonly events: List<Event> = [],
  pub readonly revision: Int = 0,  // rises with each change to the readings
  pub readonly masks: Masks = Masks.new(),
  last_seqs: Map<Side, Int> = Map(),
  last_dates: Map<(Side, Address), Moment> = Map(),  // the latest that each gave for an address
  undated: Set<Address> = Set(),  // These have had an event that gave no date to note.
}

pub fn History.new() -> History { History {} }

// Fails if an event has no number or no address.
pub fn History.of(take readings: List<Reading>) -> History {
  var history = History { readings }
  history.read_again()
  history
}

// It has each of these events in its place, though a sighting may have been masked since.
pub spec fn History.has_kept(self, earlier: [Event]) -> Bool {
  earlier.size <= @events.size
    and every at, event in earlier { event.is_sighting() or @events[at] == event }
}

pub fn History.last_seq(self, side: Side) -> Int { @last_seqs.get(side) else 0 }

// Fails, and changes nothing, if an event has no number or no address.
pub fn History.add(edit self, take reading: Reading) {
  claim @has_kept(old @events)

  if reading.is_empty() { return }

  index = @readings.size
  reading.upgrade(index)
  var events = reading.events(index)
  if not @masks.is_empty() {
    known = @masks.count()
    @masks.learn(events, address => {
      @undated.has(address) or Side.all.any(side => @last_dates.has((side, address)))
    })

    if @masks.count() > known { @screen_sightings() }
    events = reading.screen(events, @masks)
  }

  for gap in reading.gaps {
    @last_seqs[gap.side] = max(@last_seq(gap.side), gap.span.through)
  }

  for edit event in events {
    // The service's history hasn't reached a sighting, and may never have had its address.
    if event.is_sighting() { continue }

    @last_seqs[event.stamp.side] = max(@last_seq(event.stamp.side), event.stamp.seq)

    // A no that's dated too early would seem to come before a yes on the other service.
    if @is_backdated(event) {
      event.stamp = Stamp { ..event.stamp, at: reading.at, is_trusted: false }
    }

    if event.stamp.is_trusted { @note_date(event) } else { @undated.extend(event.addresses()) }
  }

  @events.append(events)
  @readings.push(reading)
  @revision += 1
}

// A contact may be found before the change that links it to an unreadable address is shown.
fn History.screen_sightings(edit self) {
  claim @has_kept(old @events)

  for edit event in @events {
    if event.is_sighting() and @masks.screen(event) is some(kept) { event = kept }
  }

  for index, edit reading in @readings {
    for edit trace in reading.traces {
      if trace.kind is :sighted(_) and @masks.screen(trace.event(index)) is some(kept) {
        trace = Trace.of(kept)
      }
    }
  }
}

// Adds sightings and stand-ins, each to the reading that its stamp names, which may be the next.
pub fn History.add_notes(edit self, take notes: List<Event>, at: Moment) {
  claim @has_kept(old @events)

  var traces = List<Trace>()
  for note in take notes {
    if note.stamp.reading < @readings.size { @backfill(note) } else { traces.push(Trace.of(note)) }
  }

  @add_traces(traces, at)
}

fn History.backfill(edit self, stand_in: Event) {
  claim (old @events).is_prefix_of(@events)

  kept = @masks.screen(stand_in) else panic("an erasure would have dropped its sighting too")
  @readings[kept.stamp.reading].traces.push(Trace.of(kept))
  @events.push(kept.renamed(address => @masks.key(address)))
  @undated.add(@masks.key(stand_in.address))
  @revision += 1
}

fn History.add_traces(edit self, take traces: List<Trace>, at: Moment) {
  @add(Reading.of_traces(traces, at)) catch _ { panic("there's no heading to read") }
}

pub fn History.request_erasure(edit self, address: Address, at: Moment) {
  @add_traces([erasure_records.request(address, at)], at)
}

pub fn History.take_up(edit self, reports: [Event], at: Moment) {
  @add_traces(reports.map(report => erasure_records.take_up(report, at)), at)
}

// Erases these people, each of whom is given as all of their addresses.
pub fn History.forget(
  edit self,
  people: [List<Address>],
  at: Moment,
  unreported: Set<(Side, Address)> = Set(),
) {
  traces = people.flat_map(addresses => {
    erasure_records.finish(addresses, at, unreported, side => @last_seq(side))
  })

  @readings.push(Reading.of_traces(traces, at))
  @read_again() catch _ { panic("each heading has been read before") }
}

// Returns the address as the events have it once they're revealed, which is masked if it's
// unreadable.
pub fn History.identify(edit self, address: Address) -> Address {
  claim result == address or result == address.masked()

  @masks.meet(address)
  if @masks.shown(address).is_masked() { address.masked() } else { address }
}

pub fn History.identify_all(edit self, take contacts: List<Contact>) -> List<Contact> {
  claim @events == old @events
  claim result.size == (old contacts).size
  claim every at, contact in old contacts {
    result[at] == contact or result[at] == Contact { ..contact, address: contact.address.masked() }
  }

  if @masks.is_empty() { return contacts }

  for edit contact in contacts { contact.address = @identify(contact.address) }

  contacts
}

// Events are added with each erased address masked, so this has to precede grouping them.
pub fn History.reveal(edit self) {
  claim @events.size == (old @events).size
  claim every at, event in old @events { masks.is_revealed(event, @events[at]) }

  @masks.reveal(edit @events)
}

// Takes in the events that a service has sent again. `is_whole` says that none of them was broken.
pub fn History.mend(edit self, side: Side, resent: [RawJson], is_whole: Bool) {
  mended = gaps.fill(edit @readings, side, resent, is_whole)
  if mended.is_empty() and not is_whole { return }

  gaps.drop_stand_ins(edit @readings, mended)
  @read_again()
}

// Works out the events afresh, since each one's date bears on those after it.
fn History.read_again(edit self) {
  var readings = replace(edit @readings, []), traces = List<Event>()
  readings.retain(reading => not reading.is_empty())
  for index, reading in readings {
    traces.append(reading.traces.map(trace => trace.event(index)))
  }

  self = History { revision: @revision, masks: @masks }
  @masks.restart(traces)
  for reading in take readings { @add(reading) }
}

fn History.is_backdated(self, event: Event) -> Bool {
  Stamp { side, at, .. } = event.stamp
  event.addresses().any(address => {
    @last_dates.get((side, address)) is some(last) and at + max_clock_skew < last
  })
}

fn History.note_date(edit self, event: Event) {
  Stamp { side, at, .. } = event.stamp
  for address in event.addresses() {
    edit last = @last_dates.get_or_insert((side, address), at)
    last = max(last, at)
  }
}
