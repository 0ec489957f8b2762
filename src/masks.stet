// Decides what the history keeps about those who've been erased.
//
// An erased address is known by its mask from then on, so its later events still reach its owner.
// It's unreadable until they come back to it, and until then only traces of its events are kept.
import ./consent { is_stop }
import ./event { Address, Event, Kind, Side, Stamp, is_mask, masked, max_clock_skew }
import ./trail { destination }

pub type Masks {
  all: Set<Address> = Set(),
  erasures: Map<Address, Stamp> = Map(),     // the latest of each mask's
  unreported: Set<(Side, Address)> = Set(),  // These services hadn't shown it when it was finished.
  returned: Set<Address> = Set(),            // the masks whose owners have come back
  // The addresses behind the masks, as far as this run has met them. They're never saved.
  pub readonly names: Map<Address, Address> = Map(),
  named: Set<Address> = Set(),
}

pub fn Masks.new() -> Masks { Masks {} }

pub fn Masks.is_empty(self) -> Bool { @all.is_empty() }

pub fn Masks.count(self) -> Size { @all.size }

// Prepares to read a history from its start. A mask applies to all of it, and not just to what
// follows the trace that has it, so this needs every trace.
pub fn Masks.restart(edit self, traces: [Event]) {
  @returned = Set()
  for trace in traces {
    @all.extend(trace.addresses().filter(address => address.is_masked()))
    if trace.kind is :forgotten {
      @erasures[trace.address] = trace.stamp
      _ = @unreported.swap_remove((trace.stamp.side, trace.address))
    } else if trace.kind is :unreported {
      @unreported.add((trace.stamp.side, trace.address))
    }
  }
}

// Each address is hashed just here, as that's slow. The other methods need it to have been met.
pub fn Masks.meet(edit self, address: Address) {
  if @is_empty() or address.is_masked() { return }

  mask = address.masked()
  if not @all.has(mask) { return }

  @names[mask] = address
  @named.add(address)
}

// Returns the address's mask if it has ever been erased, and otherwise the address.
pub fn Masks.key(self, address: Address) -> Address {
  if @named.has(address) { address.masked() } else { address }
}

// Returns the address's mask if it's unreadable, and otherwise the address.
pub fn Masks.shown(self, address: Address) -> Address {
  key = @key(address)
  if @returned.has(key) and @names.get(key) is some(name) { name } else { key }
}

// This one doesn't need the address to have been met.
pub fn Masks.is_unreadable(self, address: Address) -> Bool {
  mask = address.masked()
  @all.has(mask) and not @returned.has(mask)
}

pub fn Masks.unreadable(self) -> Set<Address> { @all.difference(@returned) }

fn Masks.erasure_of(self, address: Address) -> Stamp? { @erasures.get(@key(address)) }

// Returns true if the address was never erased, or if that was over five minutes before this.
fn Masks.is_past_erasure(self, address: Address, stamp: Stamp) -> Bool {
  erasure = @erasure_of(address) else return true
  erasure.reading < stamp.reading and erasure.at + max_clock_skew < stamp.at
}

// Returns true if the event only reports an erasure that this folder has finished. Any other in the
// command's name was made from another folder, or after this one was backed up.
fn Masks.is_known_report(self, event: Event) -> Bool {
  claim if result {
    event.kind is :erased and event.actor is :sync and @erasure_of(event.address) is not none
  }

  Event { stamp, actor, address, kind } = event
  if kind is not :erased or actor is not :sync or @erasure_of(address) is none { return false }
  if not @is_past_erasure(address, stamp) { return true }

  // A report that was still to come may have any time. But if it's dated later and the owner has
  // come back, it may be of a second erasure.
  @unreported.has((stamp.side, @key(address)))
    and (@shown(address).is_masked() or not stamp.is_trusted)
}

// The owner sent a form from the address, or moved to it, certainly after any erasure.
fn Masks.is_arrival(self, event: Event) -> Bool {
  event.actor is :person
    and event.kind is :signed_up(_) | :address_changed(_)
    and not destination(event).is_masked()
    and event.addresses().all(address => {
      @is_past_erasure(address, event.stamp)
        and (event.stamp.is_trusted or @erasure_of(address) is none)
    })
}

// Takes in all of a reading's events before any is screened, as their order isn't the true one.
// `is_known` says if an earlier reading has an event at an address.
pub fn Masks.learn(edit self, events: [Event], is_known: fn(Address) -> Bool) {
  for event in events {
    for address in event.addresses() { @meet(address) }

    if @named.has(destination(event)) and @is_arrival(event) {
      @returned.add(destination(event).masked())
    }
  }

  moves = events.filter(event => event.kind is :address_changed(_))
  if not moves.any(move => @touches_unreadable(move)) { return }

  // A new address of someone who was erased is no more readable than their others.
  chosen = Set.of(events.filter(event => @is_arrival(event)).map(event => destination(event)))
  for move in moves.sorted_by(move => move.stamp.at) {
    if not @touches_unreadable(move) { continue }

    for address in move.addresses() {
      if is_known(address) or chosen.has(address) { continue }

      @all.add(address.masked())
      @meet(address)
    }
  }
}

fn Masks.touches_unreadable(self, move: Event) -> Bool {
  move.addresses().any(address => @shown(address).is_masked())
}

// Returns what may be saved of the event, or none if an erasure has taken its place.
pub fn Masks.screen(self, event: Event) -> Event? {
  // No unsubscribe or bounce is lost, unless an erasure that's no earlier stands for it.
  claim if (is_stop(event) or event.kind is :bounced) and not @is_known_report(event) {
    match result {
      some(kept) => kept.stamp == event.stamp
        and is_stop(kept) == is_stop(event)
        and (kept.kind is :bounced) == (event.kind is :bounced)
        and (kept.address == event.address or kept.address == event.address.masked())
      none => @erasure_of(event.address) is some(erasure) and event.stamp.at <= erasure.at
    }
  }

  // An unreadable address is only kept as its mask, and never with a topic that was asked for.
  claim if result is some(kept) and @shown(event.address).is_masked() {
    kept.address == event.address.masked()
      and kept.kind is not :topic_on(_)
      and if kept.kind is :signed_up(topics) { topics.is_empty() }
  }

  claim if result is some(kept)
      and @shown(event.address).is_masked()
      and kept.kind is :sighted(some(topics)) {
    every topic in topics { is_mask(topic) }
  }

  claim if result is some(kept) and kept.kind is :address_changed(kept_to) {
    event.kind is :address_changed(to) and if @shown(to).is_masked() { kept_to == to.masked() }
  }

  is_known = @is_known_report(event)
  if not is_known and event.addresses().all(address => @is_open(address, event.stamp)) {
    return event
  }

  var kind: Kind = if is_known { :harmless } else { trace_of(event) }
  if @erasure_of(event.address) is some(erasure) and event.stamp.reading < erasure.reading {
    // The erasure stands for every earlier no, except one that holds until a later date.
    if is_known or event.stamp.at <= erasure.at { return none }
    if is_stop(event) {
      kind = :unsubscribed
    } else if kind is not :bounced | :topic_off(_) {
      return none
    }
  }

  Event { ..event, kind }.renamed(address => {
    if @is_open(address, event.stamp) { address } else { address.masked() }
  })
}

// Coming back doesn't make anything readable that may be from before the erasure.
fn Masks.is_open(self, address: Address, stamp: Stamp) -> Bool {
  not @shown(address).is_masked() and @is_past_erasure(address, stamp)
}

// Returns the least that the rules need. Even an event that means nothing leaves a trace, or a
// contact that it changed would seem to have been changed by a hidden one.
fn trace_of(event: Event) -> Kind {
  match event.kind {
    :address_changed(_) | :bounced | :welcomed => event.kind
    :erased | :erasure_requested | :erasure_taken_up | :forgotten | :unreported => event.kind
    :unsubscribed | :unclear if event.actor is not :sync => event.kind
    :topic_off(topic) if event.actor is not :sync => :topic_off(masked(topic))
    // A confirmed signup is a no to the person's other addresses and topics.
    :signed_up(_) if event.actor is :person => :signed_up(Frozen.of([]))
    :confirmed(_) if event.actor is :person => event.kind
    :sighted(listed) => :sighted(listed.map(topics => topics.map(topic => masked(topic))))
    else => :harmless
  }
}

// Puts back the addresses that their owners have come back to, and each dropped topic that anyone
// has asked for.
pub fn Masks.reveal(self, edit events: [Event]) {
  claim events.size == (old events).size
  claim every at, event in old events { is_revealed(event, events[at]) }

  if @is_empty() { return }

  topics = topic_names(events)
  for edit event in events {
    if event.address.is_masked() { event.address = @shown(event.address) }

    if event.kind is :address_changed(to) and to.is_masked() {
      event.kind = :address_changed(@shown(to))
    } else if event.kind is :topic_off(mask) and is_mask(mask) and topics.get(mask) is some(topic) {
      event.kind = :topic_off(topic)
    }
  }
}

// The event is as it was, but for any masks in it.
pub spec fn is_revealed(was: Event, event: Event) -> Bool {
  event.stamp == was.stamp
    and event.actor == was.actor
    and (event.address == was.address or was.address.is_masked())
    and match was.kind {
      :address_changed(to) if to.is_masked() => event.kind is :address_changed(_)
      :topic_off(topic) if is_mask(topic) => event.kind is :topic_off(_)
      else => event.kind == was.kind
    }
}

// Returns the topics that have been asked for, by their masks, unless no masked one was dropped.
fn topic_names(events: [Event]) -> Map<Text, Text> {
  if not events.any(event => event.kind is :topic_off(topic) and is_mask(topic)) { return Map() }

  var asked = Set<Text>()
  for event in events {
    if event.kind is :signed_up(topics) { asked.extend(topics.value) }
    if event.kind is :topic_on(topic) { asked.add(topic) }
  }

  Map.of(asked.keys(), topic => (masked(topic), topic))
}
