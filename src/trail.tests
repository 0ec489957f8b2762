import ./event { Side }
import ./stories { Story, joined }

fn whereabouts(story: Story) -> Text {
  trail = current(consent.all_in(story.events), story.events) else return "in doubt"
  Text(trail.address())
}

test "changes are followed across both services, and back to an earlier address" {
  var story = joined("a")
  story.move("a", "b", :mailer)
  story.move("b", "c")
  expect whereabouts(story) == "c"

  story.move("c", "a", :mailer)
  expect whereabouts(story) == "a"
}

test "the order in which the events are listed doesn't matter" {
  var story = joined("a")
  story.move("a", "b", :mailer)
  story.move("b", "c")
  story.events.reverse()
  expect whereabouts(story) == "c"
}

test "of two changes from one address the later wins, unless they're too close to tell" {
  gap = each(5m, 6m)
  var story = joined("a")
  story.move("a", "b", :landing)
  story.move("a", "c", :mailer, gap)
  expect whereabouts(story) == if gap == 5m { "in doubt" } else { "c" }
}

test "a later signup at another of the person's addresses takes them there" {
  var story = joined("a")
  story.move("a", "b", :mailer)
  gap = each(5m, 6m)
  story.join("a", gap: gap)
  expect whereabouts(story) == if gap == 5m { "in doubt" } else { "a" }
}

test "the same change on both services at once leaves no doubt" {
  var story = joined("a")
  story.move("a", "b", :landing)
  story.move("a", "b", :mailer, 0s)
  expect whereabouts(story) == "b"
}

// The person signed up as a, and staff have changed that to b.
fn moved_by_staff(side: Side) -> Story {
  var story = joined("a")
  _ = story.add(side, "a", :address_changed(Address.read("b")), :other)
  story
}

test "after a change by staff, neither address is current until the person signs up at one" {
  var story = moved_by_staff(each(Side.all))
  expect whereabouts(story) == "in doubt"

  address = each("a", "b")
  story.join(address)
  expect whereabouts(story) == address
}

test "after a change by staff, the person's own change counts if it starts from their signup" {
  (from, to, expected) =
    each(("a", "b", "b"), ("a", "c", "c"), ("b", "c", "in doubt"), ("b", "a", "in doubt"))
  var story = moved_by_staff(:mailer)
  story.move(from, to, :landing)
  expect whereabouts(story) == expected
}

test "a change too close to one by staff only counts if they agree" {
  to = each("b", "c")
  var story = moved_by_staff(:mailer)
  story.move("a", to, :landing, 5m)
  expect whereabouts(story) == if to == "b" { "b" } else { "in doubt" }
}

test "staff may copy the person's own change to the other service" {
  var story = joined("a")
  story.move("a", "b", :landing)
  _ = story.add(:mailer, "a", :address_changed(Address.read("b")), :other)
  expect whereabouts(story) == "b"
}

test "a change in the command's name moves nobody" {
  var story = joined("a")
  _ = story.add(:mailer, "a", :address_changed(Address.read("b")), :sync)
  expect whereabouts(story) == "a"
}
