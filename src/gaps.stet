// Mends the gaps that broken events have left in the readings.
import json { RawJson }
import ./event { Address, Event, Side, Span }
import ./event_json { Heading, read_event }
import ./reading { Gap, Reading }

fn is_open_on(gap: Gap, side: Side) -> Bool { gap.is_open and gap.side == side }

pub fn first_open(readings: [Reading], side: Side) -> Span? {
  readings.flat_map(reading => reading.gaps).first_where(gap => is_open_on(gap, side))?.span
}

// Fills a service's open gaps, closes them if `is_whole`, and returns the events that were mended.
// Each counts as if it had never been broken. In a reading of its own, it would be before none of
// those that followed it, so a signup would lose its confirmation.
pub fn fill(
  edit readings: [Reading],
  side: Side,
  resent: [RawJson],
  is_whole: Bool,
) -> List<Event> {
  numbered = with_numbers(resent)
  var mended = List<Event>()
  for index, edit reading in readings {
    edit gap = reading.gaps.first_where(gap => is_open_on(gap, side)) else continue
    gap.is_open = not is_whole
    span = gap.span
    for raw in add_lacking(edit reading, side, numbered.filter(((seq, _)) => span.has(seq))) {
      mended.push(read_event(raw, side, index, reading.at))
    }
  }

  mended
}

fn with_numbers(events: [RawJson]) -> List<(Int, RawJson)> {
  events.map(raw => (raw.decode<Heading>().seq, raw))
}

// Adds those of these events that the reading lacks, and returns them.
fn add_lacking(edit reading: Reading, side: Side, resent: [(Int, RawJson)]) -> List<RawJson> {
  traced = reading.traces.filter(trace => trace.side == side).map(trace => trace.seq)
  edit events = if side == :landing { reading.landing } else { reading.mailer }
  had = with_numbers(events)
  numbers = Set.of(had.map(((seq, _)) => seq) + traced)
  lacking = resent.filter(((seq, _)) => not numbers.has(seq))
  events = (had + lacking).sorted_by(((seq, _)) => seq).map(((_, raw)) => raw)
  lacking.map(((_, raw)) => raw)
}

// An event that took someone off a list needs no stand-in once it can be read.
pub fn drop_stand_ins(edit readings: [Reading], mended: [Event]) {
  var shown = Set<(Side, Int, Address)>()
  for event in mended {
    addresses = event.addresses().flat_map(address => [address, address.masked()])
    shown.extend(addresses.map(address => (event.stamp.side, event.stamp.seq, address)))
  }

  for edit reading in readings {
    reading.traces.retain(
      other => other.kind is not :unclear or not shown.has((other.side, other.seq, other.address))
    )
  }
}
