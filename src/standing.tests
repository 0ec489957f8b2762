import sim
import ./event { Actor, Kind, Side }
import ./stories { Story, joined }

fn verdict(events: [Event]) -> Text {
  match of(events) {
    :mail(grant) => "{grant.address()}: {grant.topics().join(" ")}"
    :no_mail(reason) => "{reason.name}"
  }
}

expect verdict([]) == "never_confirmed"
expect verdict(joined("a").events) == "a: news"

test "nothing but a fresh signup undoes an unsubscribe" {
  var story = joined("a")
  _ = story.add(:mailer, "a", :unsubscribed)
  _ = story.add(:landing, "a", :topic_on("offers"))
  story.move("a", "b")
  expect verdict(story.events) == "unsubscribed"

  story.join("b", ["events"])
  expect verdict(story.events) == "b: events"
}

test "an erasure counts as an unsubscribe, in whoever's name" {
  var story = joined("a")
  _ = story.add(:mailer, "a", :erased, each(Actor.person, Actor.other, Actor.sync))
  expect verdict(story.events) == "erased"

  story.move("a", "b")
  story.join("b", ["tips"])
  expect verdict(story.events) == "b: tips"

  story.move("b", "a")
  expect verdict(story.events) == "address_left"
}

test "an unsubscribe at an old address stops mail to the new one" {
  var story = joined("a")
  story.move("a", "b")
  _ = story.add(:mailer, "a", :unsubscribed)
  expect verdict(story.events) == "unsubscribed"
}

test "moving to an address that unsubscribed doesn't resubscribe it" {
  var story = joined("b")
  _ = story.add(:mailer, "b", :unsubscribed)
  story.join("a")
  story.move("a", "b")
  expect verdict(story.events) == "address_left"
}

test "a bounce stops mail until the person moves or signs up again" {
  var story = joined("a")
  _ = story.add(:mailer, "a", :bounced, each(Actor.all))
  expect verdict(story.events) == "bounced"

  story.move("a", "b")
  expect verdict(story.events) == "b: news"

  story.move("b", "a")
  expect verdict(story.events) == "bounced"

  story.join("a")
  expect verdict(story.events) == "a: news"
}

test "a person with no topics gets no mail, but hasn't left" {
  var story = joined("a")
  _ = story.add(:mailer, "a", :topic_off("news"))
  expect verdict(story.events) == "no_topics"

  _ = story.add(:mailer, "a", :topic_on("offers"))
  expect verdict(story.events) == "a: offers"
}

test "a signup that's dated far in the future overrides nothing" {
  var story = joined("a")
  for edit event in story.events {
    event.stamp.at += 24h * 36_500
    event.stamp.is_trusted = false
  }

  _ = story.add(each(Side.all), "a", :unsubscribed)
  expect verdict(story.events) == "unsubscribed"
}

test "a signup that may not be fresh still turns off the topics that it leaves out" {
  var story = Story {}
  _ = story.add(:landing, "a", :unsubscribed)
  story.act(:landing, :a, :join([:news, :offers]), :person, 1m)
  story.act(:mailer, :a, :join([:news]), :person, 1m)
  expect verdict(story.events) == "a: news"
}

test "a signup from before an unsubscribe neither gives a topic nor takes one away" {
  var story = joined("a")
  _ = story.add(:mailer, "a", :unsubscribed)
  story.join("a", ["offers"])
  _ = story.add(:landing, "a", :confirmed(1))
  expect verdict(story.events) == "a: offers"
}

test "a signup that may not be fresh still takes mail away from another address" {
  var story = joined("a")
  story.move("a", "b")
  _ = story.add(:landing, "b", :unsubscribed)
  story.act(:landing, :b, :join([:news]), :person, 1m)
  story.act(:mailer, :a, :join([:news]), :person, 1m)
  expect verdict(story.events) == "address_in_doubt"
}

test "an old link to another address casts no doubt, with or without an unsubscribe since" {
  has_left = each(false, true)
  var story = joined("a")
  story.move("a", "b")
  if has_left { _ = story.add(:mailer, "b", :unsubscribed) }
  story.join("b")
  _ = story.add(:landing, "a", :confirmed(1))
  expect verdict(story.events) == "b: news"
}

// The last event is a confirmation, which now can't be shown to follow its signup.
fn Story.blur_confirmation(edit self, is_undated: Bool) {
  edit confirmation = @events[@events.size - 1]
  if is_undated { confirmation.stamp.is_trusted = false } else { confirmation.stamp.at -= 61m }
}

test "a confirmation whose time is in doubt gives no topic, but takes away those left out" {
  var story = Story {}
  story.join("a", ["news", "offers"])
  story.join("a", ["news", "events"])
  story.blur_confirmation(each(false, true))
  expect verdict(story.events) == "a: news"
}

test "a confirmation whose time is in doubt opens no address, but ends mail to another" {
  var story = joined("a")
  story.move("a", "b")
  story.join("a")
  story.blur_confirmation(each(false, true))
  expect verdict(story.events) == "address_in_doubt"
}

test "a confirmation whose time is in doubt undoes neither an unsubscribe nor a bounce" {
  (kind, reason) = each((Kind.unsubscribed, "unsubscribed"), (Kind.bounced, "bounced"))
  var story = joined("a")
  _ = story.add(:mailer, "a", kind)
  story.join("a")
  story.blur_confirmation(each(false, true))
  expect verdict(story.events) == reason
}

// ## Long histories

fn bytes_to_judge(story: Story) -> Int {
  sim.bytes_allocated(() => { expect of(story.events) is :mail(_) })
}

test "two thousand changes of address take little memory" {
  var story = joined("a")
  for _ in 0..1000 {
    story.move("a", "b")
    story.move("b", "a")
  }

  expect bytes_to_judge(story) < 10_000_000
}

test "a form with two thousand topics takes little memory" {
  var story = Story {}
  story.join("a", List.filled_by(2000, number => "topic {number}"))
  expect bytes_to_judge(story) < 10_000_000
}

type Habit = link | join | move | move_on | add_topic | toggle | rejoin

// The person's first form has `count` topics, and they then do two things, `count` times each.
fn habitual(habits: [Habit], count: Int) -> Story {
  var story = Story {}, address = "a"
  story.join(address, List.filled_by(count, number => "topic {number}"))
  for number in 0..count {
    for habit in habits {
      match habit {
        :link => _ = story.add(:landing, "a", :confirmed(1))
        :join => story.join(address)
        :move | :move_on => {
          to = if habit == :move_on {
            "at {story.events.size}"
          } else if address == "a" {
            "b"
          } else {
            "a"
          }

          story.move(address, to)
          address = to
        }
        :add_topic => _ = story.add(:mailer, address, :topic_on("extra {number}"))
        :toggle => {
          _ = story.add(:mailer, address, :topic_on("offers"))
          _ = story.add(:mailer, address, :topic_off("offers"))
        }
        :rejoin => {
          _ = story.add(:mailer, address, :unsubscribed)
          story.join(address)
        }
      }
    }
  }

  story
}

test "whatever someone does over and over, four times the history takes about four times the memory" {
  habits = [each(Habit.all), each(Habit.all)]
  sizes = [50, 200].map(count => {
    story = habitual(habits, count)
    sim.bytes_allocated(() => { _ = of(story.events) })
  })

  expect sizes[1] < 6 * sizes[0]
}

// ## Generated histories

type Name = a | b | c
type Topic = news | offers
type Act = join(List<Topic>) | on(Topic) | off(Topic) | move(Name) | bounce | leave

fn Act.kind(self) -> Kind {
  match self {
    :join(listed) => :signed_up(Frozen.of(listed.map(topic => "{topic.name}")))
    :on(topic) => :topic_on("{topic.name}")
    :off(topic) => :topic_off("{topic.name}")
    :move(name) => :address_changed(Address.read(name.name))
    :bounce => :bounced
    :leave => :unsubscribed
  }
}

fn Story.act(edit self, side: Side, name: Name, act: Act, actor: Actor, gap: Duration) {
  seq = @add(side, name.name, act.kind(), actor, gap)
  if act is :join(_) { _ = @add(side, name.name, :confirmed(seq), actor, 0s) }
}

test "with the order certain, the standing is what replaying the acts gives" (
  acts: List<(Side, Act)>,
) {
  var story = Story {}, name = Name.a, is_subscribed = false
  var wanted = Set<Text>(), closed = Set<Name>()
  for (side, act) in [(Side.landing, Act.join([:news]))] + acts {
    story.act(side, name, act, :person, 1h)
    match act {
      :join(listed) => {
        is_subscribed = true
        wanted = Set.of(listed.map(topic => "{topic.name}"))
        closed.retain(other => other != name)
      }
      :on(topic) => { wanted.add("{topic.name}") }
      :off(topic) => wanted.retain(other => other != topic.name)
      :move(to) => name = to
      :bounce => { closed.add(name) }
      :leave => {
        is_subscribed = false
        closed.add(name)
      }
    }

    if is_subscribed and not closed.has(name) and not wanted.is_empty() {
      expect verdict(story.events) == "{name.name}: {wanted.keys().sorted().join(" ")}"
    } else {
      expect of(story.events) is :no_mail(_)
    }
  }
}

test "neither the command's own writes nor the order of the list change whom it mails" (
  acts: List<(Side, Name, Act, Actor, Bool)>,
) {
  var story = joined("a")
  for (side, name, act, actor, is_close) in acts {
    story.act(side, name, act, actor, if is_close { 1m } else { 1h })
  }

  others = story.events.filter(event => event.actor != :sync or event.kind is :bounced).reversed()
  if of(others) is :mail(_) {
    expect verdict(story.events) == verdict(others)
  } else {
    expect of(story.events) is :no_mail(_)
  }
}
