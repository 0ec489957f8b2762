import ./stories { Story, subscriber }

fn names(person: Person) -> Text { person.addresses.map(address => Text(address)).join(" ") }

test "a chain of changes makes one person, and leaves the others apart" {
  var story = Story {}
  story.join("a")
  story.join("x")
  story.move("c", "d")
  story.move("A", "b", :mailer)
  _ = story.add(:mailer, "c", :address_changed(Address.read("b")), :other)

  everyone = group(story.events, [subscriber(:mailer, "D", 0), subscriber(:mailer, "y", 0)])
  expect everyone.map(person => (names(person), person.history.size, person.contacts.size))
    == [("a c d b", 5, 1), ("x", 2, 0), ("y", 0, 1)]
}

test "two addresses are one person's exactly when changes connect them" (moves: List<(u8, u8)>) {
  var story = Story {}, labels = List.filled_by(8, node => node)
  for (first, second) in moves {
    (from, to) = (Int(first) % 8, Int(second) % 8)
    story.move("{from}", "{to}")
    (kept, merged) = (labels[from], labels[to])
    labels = labels.map(label => if label == merged { kept } else { label })
  }

  everyone = group(story.events, List.filled_by(8, node => subscriber(:mailer, "{node}", 0)))
  expect everyone.sum(person => person.history.size) == moves.size
  for a in 0..8 {
    for b in 0..8 {
      pair = [Address.read("{a}"), Address.read("{b}")]
      is_together = everyone.any(person => pair.all(address => person.addresses.has(address)))
      expect is_together == (labels[a] == labels[b])
    }
  }
}

test "someone who's off a list for an unknown reason isn't mailed" {
  var story = Story {}
  story.join("a")
  removal = story.add(:mailer, "a", :unsubscribed, :sync)
  version = each(removal, removal + 1)
  contact = Contact { ..subscriber(:mailer, "a", version), is_subscribed: false }
  expect (group(story.events, [contact])[0].standing() == :no_mail(:unexplained))
    == (version != removal)
}
