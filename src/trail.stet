// Follows a confirmed signup through changes of address, to where the person is now.
import ./consent { Consent }
import ./event { Address, Event }

// A signup, and the person's own changes that lead from its address to another.
pub data Trail { consent: Consent, moves: List<Event> }

// The event that brought the person to the end of the trail.
pub fn Trail.arrival(self) -> Event { @moves.last() else @consent.signup }

pub fn Trail.address(self) -> Address { destination(@arrival()) }

pub fn destination(arrival: Event) -> read Address {
  if arrival.kind is :address_changed(to) { to } else { arrival.address }
}

// Each move is the person's own, starts where the step before it ended, and certainly follows it.
pub spec fn is_unbroken(history: [Event], trail: Trail) -> Bool {
  every i in 0..trail.moves.size {
    move = trail.moves[i]
    previous = if i == 0 { trail.consent.signup } else { trail.moves[i - 1] }
    history.has(move)
      and move.actor is :person
      and move.kind is :address_changed(_)
      and move.address == destination(previous)
      and previous.is_before(move)
  }
}

fn continues(move: Event, previous: Event) -> Bool {
  move.address == destination(previous) and previous.is_before(move)
}

// Returns the person's own moves that continue a trail from one of these signups, in order.
fn moves_from(consents: [Consent], history: [Event]) -> List<Event> {
  claim every move in result {
    history.has(move) and move.actor is :person and move.kind is :address_changed(_)
  }

  own_moves = history
    .filter(event => event.kind is :address_changed(_) and event.actor is :person)
    .sorted_by(move => (move.stamp.at, move.stamp.seq))
  var moves = List<Event>()
  for move in own_moves {
    if moves.last_where(previous => continues(move, previous)) is not none
        or consents.any(consent => continues(move, consent.signup)) {
      moves.push(move)
    }
  }

  moves
}

// Follows the last of these moves back to a signup. They have to come from `moves_from`.
fn trace_back(moves: [Event], consents: [Consent]) -> Trail {
  require not moves.is_empty()
  claim consents.has(result.consent) and result.moves.last() == moves.last()
  claim every i, move in result.moves {
    moves.has(move)
      and continues(move, if i == 0 { result.consent.signup } else { result.moves[i - 1] })
  }

  var steps: List<Event> = [moves[moves.size - 1]]
  for previous in reverse moves[..moves.size - 1] {
    invariant steps.first() == moves.last()
    invariant every i, step in steps {
      moves.has(step) and if i > 0 { continues(steps[i - 1], step) }
    }

    if continues(steps[steps.size - 1], previous) { steps.push(previous) }
  }

  steps.reverse()
  consent = consents.last_where(consent => continues(steps[0], consent.signup))
    else panic("a move that follows no other follows a signup")
  Trail { consent, moves: steps }
}

// Whatever put the person anywhere else has to be certainly over. A change that staff made can
// take them off a trail, though it can't extend one. A signup counts from its form, since its link
// can be followed at any time, even by a mail scanner.
fn is_current(arrival: Event, consents: [Consent], history: [Event]) -> Bool {
  address = destination(arrival)
  consents.all(other => other.signup.address == address or other.signup.is_before(arrival))
    and history.all(event => not leads_away(event, address) or event.is_before(arrival))
}

fn leads_away(event: Event, address: Address) -> Bool {
  event.kind is :address_changed(to) and to != address and event.actor is not :sync
}

// The signup is at the trail's address, or else was sent certainly before the person came there.
pub spec fn outlasts(trail: Trail, other: Consent) -> Bool {
  other.signup.address == trail.address() or other.signup.is_before(trail.arrival())
}

// Returns the trail from a fresh signup to the current address, or none if there's doubt. It needs
// every confirmed signup: one that isn't fresh can't start a trail, but can still end one.
pub fn current(consents: [Consent], history: [Event]) -> Trail? {
  claim if result is some(trail) {
    consents.has(trail.consent) and trail.consent.is_fresh(history) and is_unbroken(history, trail)
  }

  claim if result is some(trail) {
    every other in consents { outlasts(trail, other) }
  }

  claim if result is some(trail) {
    every event in history {
      if event.kind is :address_changed(to) and to != trail.address() and event.actor is not :sync {
        event.is_before(trail.arrival())
      }
    }
  }

  fresh = consents.filter(consent => consent.is_fresh(history))
  moves = moves_from(fresh, history)
  if moves.find_last_where(move => is_current(move, consents, history)) is some(last) {
    return trace_back(moves[..=last], fresh)
  }

  consent = try fresh.last_where(consent => is_current(consent.signup, consents, history))
  Trail { consent, moves: [] }
}
