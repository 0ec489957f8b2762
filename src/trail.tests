import ./event { Side }
import ./stories { Story }

fn whereabouts(story: Story) -> Text {
  trail = current(consent.all_in(story.events), story.events) else return "in doubt"
  Text(trail.address())
}

fn joined(address: Str) -> Story {
  var story = Story {}
  story.join(address)
  story
}

test "changes are followed across both services, and back to an earlier address" {
  var story = joined("a")
  story.move("a", "b", :mailer)
  story.move("b", "c")
  expect whereabouts(story) == "c"

  story.move("c", "a", :mailer)
  expect whereabouts(story) == "a"
}

test "the order in which the events are listed doesn't matter" {
  var story = joined("a")
  story.move("a", "b", :mailer)
  story.move("b", "c")
  story.events.reverse()
  expect whereabouts(story) == "c"
}

test "of two changes from one address the later wins, unless they're too close to tell" {
  gap = each(5m, 6m)
  var story = joined("a")
  story.move("a", "b", :landing)
  story.move("a", "c", :mailer, gap)
  expect whereabouts(story) == if gap == 5m { "in doubt" } else { "c" }
}

test "a later signup at another of the person's addresses takes them there" {
  var story = joined("a")
  story.move("a", "b", :mailer)
  gap = each(5m, 6m)
  story.join("a", gap: gap)
  expect whereabouts(story) == if gap == 5m { "in doubt" } else { "a" }
}

test "the same change on both services at once leaves no doubt" {
  var story = joined("a")
  story.move("a", "b", :landing)
  story.move("a", "b", :mailer, 0s)
  expect whereabouts(story) == "b"
}

test "after a change by staff, the person has to sign up at the new address" {
  var story = joined("a")
  _ = story.add(each(Side.all), "a", :address_changed(Address.read("b")), :other)
  expect whereabouts(story) == "in doubt"

  story.join("b")
  expect whereabouts(story) == "b"
}

test "a change in the command's name moves nobody" {
  var story = joined("a")
  _ = story.add(:mailer, "a", :address_changed(Address.read("b")), :sync)
  expect whereabouts(story) == "a"
}
