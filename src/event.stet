// What can happen to an address on either service, and when two such events have a certain order.
import codec
import json { Json }
import sha256

// The most that the clocks of the two services and of this machine may differ by.
pub const max_clock_skew = 5m

pub type Side = landing | mailer

// An address in the one spelling by which it's compared.
pub type Address = distinct Text where it == it.lower_ascii()

pub fn Address.read(spelling: Str) -> Address { Address(spelling.trim().lower_ascii()) }

// A mask is a one-way fingerprint, which stands in for an erased address or topic. It begins with a
// space, so that no address that's read from a service can be taken for one.
const mask_prefix = " sha256:"

pub fn is_mask(text: Str) -> Bool { text.starts_with(mask_prefix) }

pub fn masked(text: Str) -> Text {
  if is_mask(text) { text } else { mask_prefix + codec.hex(sha256.sha256(text)) }
}

pub fn Address.is_masked(self) -> Bool { is_mask(Text(self)) }

pub fn Address.masked(self) -> Address { Address(masked(Text(self))) }

pub fn Address.label(self) -> Text {
  if @is_masked() { "an erased address" } else { Text(self) }
}

pub type Actor =
  | person  // the owner of the address
  | sync    // this command
  | other   // staff, an import, the service itself, or nobody that the service names
  | hidden  // whoever changed a contact, by an event that the service hasn't shown

pub type Kind =
  | signed_up(topics: Frozen<List<Text>>)  // shared, as each topic's choice holds its signup
  | confirmed(signup_seq: Int)
  | topic_on(Text)
  | topic_off(Text)
  | address_changed(to: Address)
  | bounced
  | unsubscribed
  | erased             // A service has deleted its contact, and perhaps its events.
  | erasure_requested  // `erase` was asked to erase the person.
  | erasure_taken_up   // A sync has begun to carry out the `erased` that has the same number.
  | forgotten          // The command has finished erasing the address.
  | unreported         // It finished before this service's history showed that.
  | welcomed
  | unclear   // It can't be understood or wasn't shown, and may have been an unsubscribe.
  | harmless  // a hidden event that took nothing from its contact, or a trace that says no more
  // A contact was found while its last event, which has the same number, could yet be shown. These
  // were its topics, or it was off its list.
  | sighted(topics: List<Text>?)

// history.json keeps the names that it has always had.
pub Kind is Json {
  erasure_requested as "erasing"
  unclear as "unreadable"
}

// A range of numbers in one service's history.
pub data Span { after: Int, through: Int }

pub fn Span.has(self, seq: Int) -> Bool { @after < seq <= @through }

// All that's known about when an event happened.
pub data Stamp {
  side: Side,
  seq: Int,          // its number in that service's history
  at: Moment,        // by that service's clock
  is_trusted: Bool,  // false if the service gave no time, or one that can't be right
  reading: Int,      // which of this command's readings of the two histories first had it
}

// Returns true only if all the evidence agrees on the order. So of two events, it may be that
// neither is before the other.
pub fn Stamp.is_before(self, later: Stamp) -> Bool {
  // Two events are never each before the other, and times that are close prove nothing across
  // services.
  claim if result {
    @at <= later.at and @reading <= later.reading and later.is_trusted
  }

  claim if result and @side == later.side { @seq < later.seq }
  claim if result and @side != later.side { later.at - @at > 5m }

  if not later.is_trusted or @reading > later.reading { return false }
  if @side == later.side {
    @seq < later.seq and @at <= later.at
  } else {
    @at + max_clock_skew < later.at
  }
}

// If two services' clocks are within five minutes of each other, an order between their events is
// the true one. Each `fast` is how far ahead of the true time a clock was.
pub proof fn order_is_true(first: Stamp, first_fast: Duration, later: Stamp, later_fast: Duration) {
  require first.side != later.side, later_fast.micros() - first_fast.micros() <= 5m.micros()
  claim if first.is_before(later) {
    first.at.micros() - first_fast.micros() < later.at.micros() - later_fast.micros()
  }
}

pub data Event { stamp: Stamp, actor: Actor, address: Address, kind: Kind }

pub fn Event.is_before(self, later: Event) -> Bool {
  // Every claim about order calls this, so it mustn't say more than the stamps do.
  claim if result { @stamp.is_before(later.stamp) }

  @stamp.is_before(later.stamp)
}

// A bounce in the command's name isn't its own doing, since it may be the welcome that bounced. An
// erasure may have been made from another folder.
pub fn Event.is_own_write(self) -> Bool { @actor is :sync and @kind is not :bounced | :erased }

pub fn Event.begins_erasure(self) -> Bool { @kind is :erasure_requested | :erasure_taken_up }

pub fn Event.is_sighting(self) -> Bool { @kind is :sighted(_) }

// Returns the address that the event moves someone to, if it's a change of address.
pub fn Event.new_address(self) -> Address? {
  if @kind is :address_changed(to) { to } else { none }
}

pub fn Event.addresses(self) -> List<Address> {
  if @kind is :address_changed(to) { [@address, to] } else { [@address] }
}

pub fn Event.renamed(self, name_for: fn(Address) -> Address) -> Event {
  kind: Kind = if @kind is :address_changed(to) { :address_changed(name_for(to)) } else { @kind }
  Event { ..self, address: name_for(@address), kind }
}
