import ./event { Actor }
import ./stories { Story }

fn names(story: Story) -> Text {
  wanted(consent.all_in(story.events), story.events).map(choice => choice.topic).join(" ")
}

test "choices on both services are merged topic by topic" {
  var story = Story {}
  story.join("ann", ["offers", "news"])
  _ = story.add(:mailer, "ann", :topic_on("events"))
  _ = story.add(:landing, "ann", :topic_off("offers"), gap: 0s)
  expect names(story) == "events news"
}

test "a topic that's turned off and on in an uncertain order is off" {
  gap = each(5m, 6m)
  var story = Story {}
  story.join("ann", ["news", "offers"])
  _ = story.add(:mailer, "ann", :topic_off("offers"))
  _ = story.add(:landing, "ann", :topic_on("offers"), gap: gap)
  expect names(story) == if gap == 5m { "news" } else { "news offers" }
}

test "a new signup replaces the topics, once it's confirmed" {
  var story = Story {}
  story.join("ann", ["news"])
  _ = story.add(:mailer, "ann", :topic_on("events"))
  signup = story.add(:landing, "ann", :signed_up(Frozen.of(["offers"])))
  expect names(story) == "events news"

  _ = story.add(:landing, "ann", :confirmed(signup))
  expect names(story) == "offers"
}

test "only the person can turn a topic on, and anyone but the command can turn one off" {
  actor = each(Actor.all)
  var story = Story {}
  story.join("ann", ["news"])
  _ = story.add(:mailer, "ann", :topic_on("offers"), actor)
  _ = story.add(:mailer, "ann", :topic_off("news"), actor)
  expect names(story) == match actor {
    :person => "offers"
    :sync => "news"
    :other | :hidden => ""
  }
}
