// Follows a confirmed signup through changes of address, to where the person is now.
import ./consent { Consent }
import ./event { Address, Event }

// A signup, and the person's own changes that lead from its address to another.
pub data Trail { consent: Consent, moves: List<Event> }

// The event that brought the person to the end of the trail.
pub fn Trail.arrival(self) -> Event { @moves.last() else @consent.signup }

pub fn Trail.address(self) -> Address { destination(@arrival()) }

pub fn destination(arrival: Event) -> Address { arrival.new_address() else arrival.address }

// Each move is the person's own, starts where the step before it ended, and certainly follows it.
pub spec fn is_unbroken(history: [Event], trail: Trail) -> Bool {
  every i in 0..trail.moves.size {
    move = trail.moves[i]
    previous = if i == 0 { trail.consent.signup } else { trail.moves[i - 1] }
    history.has(move)
      and move.actor is :person
      and move.kind is :address_changed(_)
      and move.address == destination(previous)
      and previous.is_before(move)
  }
}

// Returns a trail for each of these signups, and one for each move that continues a trail.
fn all_from(consents: [Consent], history: [Event]) -> List<Trail> {
  claim every trail in result { consents.has(trail.consent) and is_unbroken(history, trail) }

  var trails = consents.map(consent => Trail { consent, moves: [] })
  moves = history
    .filter(event => event.kind is :address_changed(_) and event.actor is :person)
    .sorted_by(move => (move.stamp.at, move.stamp.seq))
  for move in moves {
    earlier = trails.last_where(
      trail => trail.address() == move.address and trail.arrival().is_before(move)
    ) else continue
    trails.push(Trail { consent: earlier.consent, moves: earlier.moves + [move] })
  }

  trails
}

// Whatever put the person anywhere else has to be certainly over. A change that staff made can
// take them off a trail, though it can't extend one.
fn Trail.is_current(self, consents: [Consent], history: [Event]) -> Bool {
  (address, arrival) = (@address(), @arrival())
  consents.all(other => other.signup.address == address or is_over(other, arrival, history))
    and history.all(event => not leads_away(event, address) or event.is_before(arrival))
}

fn is_over(other: Consent, arrival: Event, history: [Event]) -> Bool {
  other.signup.is_before(arrival)
    and (other.confirmation.is_before(arrival) or other.is_void(history))
}

fn leads_away(event: Event, address: Address) -> Bool {
  event.kind is :address_changed(to) and to != address and event.actor is not :sync
}

// The signup is at the trail's address, or else was sent certainly before the person came there.
// Its link was followed before then too, unless a stop had voided it.
pub spec fn outlasts(trail: Trail, other: Consent, history: [Event]) -> Bool {
  other.signup.address == trail.address()
    or (other.signup.is_before(trail.arrival())
      and (other.confirmation.is_before(trail.arrival()) or is_stopped(other.signup, history)))
}

spec fn is_stopped(signup: Event, history: [Event]) -> Bool {
  any stop in history {
    stop.kind is :unsubscribed | :unreadable and stop.actor is not :sync and signup.is_before(stop)
  }
}

// Returns the trail from a fresh signup to the current address, or none if there's doubt. It needs
// every confirmed signup: one that isn't fresh can't start a trail, but can still end one.
pub fn current(consents: [Consent], history: [Event]) -> Trail? {
  claim if result is some(trail) {
    consents.has(trail.consent) and trail.consent.is_fresh(history) and is_unbroken(history, trail)
  }

  claim if result is some(trail) {
    every other in consents { outlasts(trail, other, history) }
  }

  claim if result is some(trail) {
    every event in history {
      if event.kind is :address_changed(to) and to != trail.address() and event.actor is not :sync {
        event.is_before(trail.arrival())
      }
    }
  }

  trails = all_from(consents.filter(consent => consent.is_fresh(history)), history)
  trails.last_where(trail => trail.is_current(consents, history))
}
