// Records that a service has sent, and that can't be read. Any of them may be somebody's
// unsubscribe, so once one is found, the command only removes.
import ./event { Address, Side, Span }
import ./warnings { warn }

pub type Place =
  | contact(page: Int, item: Int)
  | event(seq: Int)
  | unnumbered_event(Span)  // the numbers that it may have

// `address` is none if that can't be read.
pub data BrokenRecord { side: Side, place: Place, address: Address?, cause: Text }

pub BrokenRecord is Shown {
  fn text(self) -> Text {
    what = match @place {
      :contact(page, item) => "contact {item} on page {page}"
      :event(seq) => "event {seq}"
      :unnumbered_event(span) => "the event after {span.after}"
    }

    whose = if @address is some(address) { " ({address})" } else { "" }
    "{@side.name}: {what}{whose} can't be read: {@cause}"
  }
}

// Returns the numbers that the record may have, if it's an event.
pub fn BrokenRecord.span(self) -> Span? {
  match @place {
    :contact(_, _) => none
    :event(seq) => Span { after: seq - 1, through: seq }
    :unnumbered_event(span) => span
  }
}

// The broken records that this run has found so far.
pub type Findings {
  pub readonly records: Set<BrokenRecord> = Set(),
  // These index the events, since a service may break all of them at once.
  numbered: Set<(Side, Int)> = Set(),
  unnumbered: Map<(Side, Address?), Set<Span>> = Map(),
}

pub fn Findings.new() -> Findings { Findings {} }

pub fn Findings.is_empty(self) -> Bool { @records.is_empty() }

// Each new one is reported at once, since the run may fail for another reason before it ends.
pub fn Findings.report(edit self, records: [BrokenRecord]) {
  claim @is_empty() == ((old self).is_empty() and records.is_empty())

  for record in records {
    if not @records.add(record) { continue }

    warn("{record}")
    match record.place {
      :contact(_, _) => {}
      :event(seq) => { @numbered.add((record.side, seq)) }
      :unnumbered_event(span) => {
        // Its owner may have been erased.
        for address in [record.address, record.address.map(address => address.masked())] {
          @unnumbered.get_or_insert((record.side, address), Set()).add(span)
        }
      }
    }
  }
}

// Returns true if a broken event may be the one with this number, at one of these addresses.
pub fn Findings.may_include(self, side: Side, seq: Int, addresses: [Address]) -> Bool {
  @numbered.has((side, seq))
    or @has_unnumbered(side, seq, none)
    or addresses.any(address => @has_unnumbered(side, seq, address))
}

fn Findings.has_unnumbered(self, side: Side, seq: Int, address: Address?) -> Bool {
  @unnumbered.get((side, address)) is some(spans) and spans.any(span => span.has(seq))
}

// A command has done all that it can while a record is broken.
pub data HeldBack { outcome: Text }

pub HeldBack is Shown {
  fn text(self) -> Text { "once a broken record was found, {@outcome}" }
}
