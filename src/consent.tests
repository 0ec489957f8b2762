import ./event { Actor, Side }
import ./stories { Story }

fn has_fresh_consent(story: Story) -> Bool {
  all_in(story.events).any(consent => consent.is_fresh(story.events))
}

test "a signup counts once it's confirmed" {
  var story = Story {}
  signup = story.add(:landing, "ann", :signed_up(Frozen.of(["news"])))
  expect not has_fresh_consent(story)

  _ = story.add(:landing, "ann", :confirmed(signup))
  expect has_fresh_consent(story)
}

test "a confirmation is for one signup, of one address, on one service" {
  var story = Story {}
  signup = story.add(:landing, "ann", :signed_up(Frozen.of(["news"])))
  _ = story.add(:landing, "ann", :confirmed(signup + 7))
  _ = story.add(:landing, "bob", :confirmed(signup))
  _ = story.add(:mailer, "ann", :confirmed(signup))
  expect not has_fresh_consent(story)
}

test "only the person can sign up and confirm" {
  (signer, confirmer) = (each(Actor.all), each(Actor.all))
  var story = Story {}
  signup = story.add(:landing, "ann", :signed_up(Frozen.of(["news"])), signer)
  _ = story.add(:landing, "ann", :confirmed(signup), confirmer)
  expect has_fresh_consent(story) == (signer == :person and confirmer == :person)
}

test "an unsubscribe holds until a new signup is confirmed" {
  var story = Story {}
  story.join("ann")
  _ = story.add(each(Side.all), "ann", :unsubscribed, each(Actor.person, Actor.other))
  expect not has_fresh_consent(story)

  _ = story.add(:landing, "ann", :confirmed(1))  // The old link is followed again.
  signup = story.add(:landing, "ann", :signed_up(Frozen.of(["news"])))
  expect not has_fresh_consent(story)

  _ = story.add(:landing, "ann", :confirmed(signup))
  expect has_fresh_consent(story)
}

test "a signup too soon after an unsubscribe on the other service doesn't override it" {
  var story = Story {}
  _ = story.add(:mailer, "ann", :unsubscribed)
  story.join("ann", gap: 5m)
  expect not has_fresh_consent(story)
}

test "an unclear event stops mail, but the command's own removal doesn't" {
  var story = Story {}
  story.join("ann")
  _ = story.add(:mailer, "ann", :unsubscribed, :sync)
  expect has_fresh_consent(story)

  _ = story.add(:mailer, "ann", :unclear, :other)
  expect not has_fresh_consent(story)
}
