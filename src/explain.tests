import ./event { Kind }
import ./stories { event_of }

const heading = "  1970-01-01T01:00:00.000Z mailer #1: ann"

test "each kind of event has its own words" {
  (kind, words) = each(
    (Kind.signed_up(Frozen.of(["news", "offers"])), "signed up for [news, offers]"),
    (Kind.confirmed(7), "confirmed signup #7"),
    (Kind.topic_on("news"), "turned on news"),
    (Kind.topic_off("news"), "turned off news"),
    (Kind.address_changed(Address.read("anna")), "moved to anna"),
    (Kind.bounced, "bounced"),
    (Kind.unsubscribed, "unsubscribed"),
    (Kind.erased, "was erased"),
    (Kind.welcomed, "was welcomed"),
    (Kind.unclear, "has an event that can't be read"),
    (Kind.harmless, "had a change that dropped no topic"),
  )
  expect describe(event_of("ann", kind)) == "{heading} {words}"
}

test "an event says if it isn't the person's, or if its time is in doubt" {
  var event = Event { ..event_of("ann", :unsubscribed), actor: :sync }
  expect describe(event) == "{heading} unsubscribed (by this command)"

  event.actor = :other
  event.stamp.is_trusted = false
  expect describe(event) == "{heading} unsubscribed (not by the person) (its time is in doubt)"
}
