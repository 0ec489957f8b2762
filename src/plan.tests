import ./stories { Story, subscriber }

fn step(story: Story, contacts: List<Contact>, is_newcomer: Bool = false) -> Step {
  person = people.group(story.events, contacts)[0]
  next_step(person, person.standing(), is_newcomer)
}

// Ann has confirmed (event 2), and has been put on the mailer's list (event 3).
fn synced() -> Story {
  var story = Story {}
  story.join("ann")
  _ = story.add(:mailer, "ann", :signed_up(Frozen.of(["news"])), :sync)
  story
}

fn off_list(contact: Contact) -> Contact { Contact { ..contact, is_subscribed: false } }

test "a newcomer is added where they're missing, and is then settled" {
  landing = subscriber(:landing, "Ann", 2)
  expect step(synced(), [landing]) == :add([
    Addition { side: :mailer, address: Address.read("ann"), topics: ["news"], replaces: none },
  ])
  expect step(synced(), [landing, subscriber(:mailer, "ann", 3)]) == :settled
}

test "someone who left is taken off the other list" {
  var story = synced()
  left = story.add(:mailer, "ann", :unsubscribed)
  landing = subscriber(:landing, "ann", 2)
  expect step(story, [landing, off_list(subscriber(:mailer, "ann", left))])
    == :remove([Removal { contact: landing, scope: :everything }])
}

test "the old address is removed before the new one is added" {
  var story = synced()
  story.move("ann", "anna")
  (landing, mailer) = (subscriber(:landing, "anna", 4), subscriber(:mailer, "ann", 3))
  expect step(story, [landing, mailer])
    == :remove([Removal { contact: mailer, scope: :everything }])
  expect step(story, [landing, off_list(mailer)]) is :add([added]) and added.address == "anna"
}

test "an unwanted topic is dropped before a wanted one is added" {
  mailer = subscriber(:mailer, "ann", 3, ["offers"])
  expect step(synced(), [mailer])
    == :remove([Removal { contact: mailer, scope: :topics(["offers"]) }])
}

test "only the unwanted topics are dropped, on both services in one step" {
  landing = subscriber(:landing, "ann", 2, ["events", "news"])
  mailer = subscriber(:mailer, "ann", 3, ["news", "offers"])
  expect step(synced(), [landing, mailer]) == :remove([
    Removal { contact: landing, scope: :topics(["events"]) },
    Removal { contact: mailer, scope: :topics(["offers"]) },
  ])
}

test "nothing is added while a history is behind its list" {
  expect step(synced(), [subscriber(:landing, "ann", 9)]) == :wait
}

test "of two spellings, the one that's subscribed gets the topics" {
  subscribed = subscriber(:mailer, "ANN", 3, [])
  contacts: List<Contact> = [
    subscriber(:landing, "ann", 2),
    off_list(subscriber(:mailer, "ann", 3)),
  ]
  expect step(synced(), contacts + [subscribed]) is :add([added]) and added.replaces == subscribed
}

test "a newcomer is welcomed once they're on both lists" {
  (landing, mailer) = (subscriber(:landing, "ann", 2), subscriber(:mailer, "ann", 3))
  expect step(synced(), [landing], is_newcomer: true) is :add(_)
  expect step(synced(), [landing, mailer], is_newcomer: true) == :welcome(mailer)
}
