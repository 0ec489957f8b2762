// Confirmed signups, and which of them an unsubscribe leaves standing.
import ./event { Event }

pub data Consent { signup: Event, confirmation: Event }

// The history has this signup and the confirmation of it, and the person made both. That's enough
// for it to count as a no, to the topics that it leaves out and to the person's other addresses.
pub spec fn is_confirmed(history: [Event], consent: Consent) -> Bool {
  Consent { signup, confirmation } = consent
  history.has(signup)
    and history.has(confirmation)
    and signup.actor is :person
    and confirmation.actor is :person
    and signup.kind is :signed_up(_)
    and confirmation.kind is :confirmed(seq)
    and seq == signup.stamp.seq
    and confirmation.stamp.side == signup.stamp.side
    and confirmation.address == signup.address
}

// To count as a yes, it also needs times that show the confirmation to be the later.
pub spec fn is_genuine(history: [Event], consent: Consent) -> Bool {
  is_confirmed(history, consent) and consent.signup.is_before(consent.confirmation)
}

pub fn Consent.is_in_order(self) -> Bool { @signup.is_before(@confirmation) }

fn confirms(confirmation: Event, signup: Event) -> Bool {
  confirmation.kind is :confirmed(seq)
    and seq == signup.stamp.seq
    and confirmation.stamp.side == signup.stamp.side
    and signup.kind is :signed_up(_)
    and signup.actor is :person
    and signup.address == confirmation.address
}

pub fn all_in(history: [Event]) -> List<Consent> {
  claim every consent in result { is_confirmed(history, consent) }

  // None is missed, since a signup also says which topics and addresses aren't wanted.
  claim every consent: Consent {
    if is_confirmed(history, consent) { result.has(consent) }
  }

  history.flat_map(confirmation => confirmed_by(confirmation, history))
}

fn confirmed_by(confirmation: Event, history: [Event]) -> List<Consent> {
  claim every signup in history {
    consent = Consent { signup, confirmation }
    if is_confirmed(history, consent) { result.has(consent) }
  }

  if confirmation.kind is not :confirmed(_) or confirmation.actor is not :person { return [] }

  history
    .filter(signup => confirms(confirmation, signup))
    .map(signup => Consent { signup, confirmation })
}

// After such an event, only a new signup gives consent. This is the claims' own list, which they
// check `is_stop` against.
pub spec fn ends_consent(event: Event) -> Bool {
  match event.kind {
    :erased => true
    :unsubscribed | :forgotten | :unclear => event.actor is not :sync
    else => false
  }
}

// An unclear event may have been an unsubscribe, so it counts as one. This command's own removals
// don't, or a person whose address it moved would seem to have left. Its erasures do, as the folder
// that recorded one may have been lost.
pub fn is_stop(event: Event) -> Bool {
  claim if ends_consent(event) { result }

  event.kind is :erased
    or (event.kind is :unsubscribed | :forgotten | :unclear and event.actor is not :sync)
}

// It's the signup that has to come after each stop. The confirmation isn't enough, since an old
// link can be followed at any time, even by a mail scanner.
pub fn Consent.is_fresh(self, history: [Event]) -> Bool {
  @is_in_order() and history.all(event => not is_stop(event) or event.is_before(@signup))
}

pub fn Consent.topics(self) -> [Text] {
  if @signup.kind is :signed_up(topics) { topics.value } else { [] }
}
