import ./event { Span }
import ./event_json { noon, raw }
import ./reading { Gap, Unshown }

// Returns what's saved, having checked that it's read back as the same events.
fn History.saved(edit self) -> Text {
  text = json.encode(@readings)
  var loaded = History.of(json.decode<List<Reading>>(text))
  loaded.reveal()
  @reveal()
  expect loaded.events == @events and json.encode(loaded.readings) == text
  text.lower_ascii()
}

test "a time counts as missing if it's over five minutes before an earlier event's at that address" {
  (address, at, is_trusted) =
    each(("a", "10:55:00", true), ("a", "10:54:59", false), ("b", "09:00:00", true))
  first = raw(`{"seq":1,"address":"a","at":"2027-01-07T11:00:00Z"}`)
  second = raw("\{\"seq\":2,\"address\":\"{address}\",\"at\":\"2027-01-07T{at}Z\"}")
  var history = History.new()
  history.add(Reading { at: noon(), landing: [], mailer: [first, second] })
  stamp = history.events[1].stamp
  expect stamp.is_trusted == is_trusted and (stamp.at == noon()) != is_trusted
}

test "readings are numbered, and a bad or empty one changes nothing" {
  good = raw(`{"seq":4,"address":"a"}`)
  var history = History.new()
  history.add(Reading { at: noon(), landing: [good], mailer: [] })
  history.add(Reading { at: noon(), landing: [], mailer: [] })
  expect history.add(Reading {
    at: noon(),
    landing: [],
    mailer: [good, raw(`{"seq":5}`)],
  }) fails json.Error { .. }

  expect (history.last_seq(:landing), history.last_seq(:mailer)) == (4, 0)

  history.add(Reading { at: noon(), landing: [], mailer: [good] })
  expect history.events.map(event => event.stamp.reading) == [0, 1]
}

test "the hidden events that an older build saved are read as their stand-ins" {
  older = `[{"at":"2027-01-07T12:00:00Z","landing":[],"mailer":[],"unshown":[`
    + `{"side":"mailer","seq":3,"address":" Ann@X"},`
    + `{"side":"mailer","seq":2,"address":"bob@x","dropped":["news","tips"]},`
    + `{"side":"mailer","seq":1,"address":"cy@x","dropped":[]}]}]`
  var history = History.of(json.decode<List<Reading>>(older))
  expect history.events.map(event => Text(event.address)) == ["ann@x", "bob@x", "bob@x", "cy@x"]
  expect history.events.map(event => event.kind)
    == [:unclear, :topic_off("news"), :topic_off("tips"), :harmless]
  expect not history.saved().contains("unshown")
}

// ## Erasing

const ann = Address.read("ann@x")
const anna = Address.read("anna@y")

// Returns an event of the person's own, this long after noon.
fn sent(seq: Int, address: Str, delay: Duration, fields: Str) -> RawJson {
  heading = "\"seq\":{seq},\"address\":\"{address}\",\"at\":\"{noon() + delay}\""
  raw("\{{heading},\"by\":\"person\",{fields}}")
}

const form = `"type":"signed_up","topics":["tips"],"name":"Ann Lee"`

// Ann has signed up and moved, with Bob's form in between, and is erased at noon.
fn after_erasure(mailer: List<RawJson> = []) -> History {
  var history = History.new()
  landing: List<RawJson> = [
    sent(1, `\u0041nn@X`, -3h, form),
    sent(2, "bob@x", -2h, `"type":"signed_up","topics":["news"],"name":"Bob Ray"`),
    sent(3, "ann@x", -1h, `"type":"address_changed","new_address":"anna@y"`),
  ]
  history.add(Reading { at: noon(), landing, mailer }) catch _ { panic("each has a heading") }
  history.forget([[ann, anna]], noon())
  history
}

test "both beginnings of an erasure are saved under their old name, and are told apart again" {
  var history = History.new()
  history.add(Reading {
    at: noon(),
    landing: [],
    mailer: [sent(1, "ann@x", -1h, `"type":"erased"`)],
  })

  history.take_up(history.events, noon())
  history.request_erasure(ann, noon())
  expect history.saved().count(`"kind":"erasing"`) == 2
  expect history.events.map(event => event.kind) == [:erased, :erasure_taken_up, :erasure_requested]
}

test "erasing someone leaves their links and the services' numbers, and other people's events" {
  var history = after_erasure()
  saved = history.saved()
  expect not saved.contains("nn") and not saved.contains("tips") and saved.contains("bob ray")
  expect history.last_seq(:landing) == 3
  expect history.events.count(event => event.kind is :forgotten) == 4
  expect history.events.any(event => event.addresses() == [anna.masked(), ann.masked()])
}

test "a no that's dated after the erasure outlives it, whatever its date" {
  (at, is_kept) = each(
    ("2027-01-07T12:00:00Z", false),
    ("2027-01-07T12:00:01Z", true),
    ("9999-12-31T23:59:59Z", true),
  )
  text = `{"seq":1,"address":"ann@x","type":"erased","at":"` + at + `"}`
  var history = after_erasure([raw(text)])
  expect not history.saved().contains("nn")
  expect history.events.any(event => event.kind is :unsubscribed) == is_kept
}

test "an address is readable again only after its owner's own, certainly later form or move" {
  (address, delay, fields, is_back) = each(
    ("ann@x", 5m + 1s, copy form, true),
    ("ann@x", 5m, copy form, false),
    ("ann@x", 2h, copy form, false),
    ("anna@y", 1h, `"type":"address_changed","new_address":"ann@x"`, true),
    ("ann@x", 1h, `"type":"address_changed","new_address":"anna@y"`, false),
    ("ann@x", 1h, `"type":"confirmed","signup_seq":1,"name":"Ann Lee"`, false),
    ("ann@x", 1h, `"type":"topic_on","topic":"tips"`, false),
    ("ann@x", 1h, `"type":"topic_off","topic":"tips"`, false),
  )
  var history = after_erasure()
  history.add(Reading { at: noon() + 1h, landing: [], mailer: [sent(1, address, delay, fields)] })
  saved = history.saved()
  expect (history.identify(ann) == ann) == is_back and saved.contains("ann@x") == is_back
  expect is_back or not (saved.contains("tips") or saved.contains("lee"))
}

test "a trace isn't added again when its service's history is resent, nor left as a stand-in" {
  var history = after_erasure()
  (first, second) = (sent(1, "ann@x", 1h, `"type":"bounced"`), sent(2, "ann@x", 1h, `"x":1`))
  gap = Gap { side: :mailer, span: Span { after: 0, through: 2 }, is_open: true }
  unshown = Unshown { side: :mailer, seq: 1, address: "Ann@x" }
  history.add(Reading { at: noon() + 1h, landing: [], mailer: [second], gaps: [gap] })
  history.add(Reading { at: noon() + 1h, landing: [], mailer: [], unshown: [unshown] })
  history.mend(:mailer, [first, second], is_whole: true)
  expect history.events.filter(event => event.stamp.reading > 1).map(event => event.kind)
    == [:bounced, :unclear]
  expect not history.events.any(event => event.address == ann)
}

test "erasing someone leaves everybody else's events as they were, and in their order" {
  var history = History.new()
  note = `"type":"address_changed","new_address":"bob@x","note":"ann@x"`
  landing: List<RawJson> = [
    sent(1, "", -3h, note),
    sent(2, "ann@x", -2h, form),
    sent(3, "bob@x", -4h, form),
  ]
  unshown = [5, 4].map(seq => Unshown { side: :mailer, seq, address: "Bob@x", dropped: ["tips"] })
  history.add(Reading { at: noon(), landing, mailer: [] })
  history.add(Reading { at: noon(), landing: [], mailer: [], unshown })
  others = history.events.filter(event => event.address != ann)
  history.forget([[ann]], noon())
  expect not history.saved().contains("ann@")
  expect history.events.filter(event => event.address != ann.masked()) == others
}

type Place = note | key | author | nested | new_address | date

// Each is a round of percent-encoding.
type Encoding = signs | every_byte | lower_case
type Encodings = List<Encoding> where it.size <= 3

fn encoded(text: Str, encoding: Encoding) -> Text {
  match encoding {
    :signs => text.percent_encode()
    :every_byte => text.bytes.map(byte => "%{Int(byte).hex(2)}").join("")
    :lower_case => text.percent_encode().lower_ascii()
  }
}

// Returns a JSON string, perhaps with an escape for each ASCII character.
fn quoted(text: Text, is_escaped: Bool) -> Text {
  if not is_escaped { return json.encode(text) }

  chars =
    text.char_list().map(char => if Int(char) < 128 { `\u` + Int(char).hex(4) } else { "{char}" })
  "\"{chars.join("")}\""
}

test "wherever and however an at sign is written, just what the command needs is saved of its event" (
  before: Text,
  after: Text,
  encodings: Encodings,
  is_escaped: Bool,
  place: Place,
  is_later: Bool,
) {
  var text = "{before}@{after}"
  for encoding in encodings { text = encoded(text, encoding) }

  mention = quoted(text, is_escaped)
  field = match place {
    :note => `"note":` + mention
    :key => mention + ":1"
    :author => `"by":` + mention
    :nested => `"links":[{"to":` + mention + "}]"
    :new_address => `"new_address":` + mention
    :date => `"at":` + mention
  }

  heading = `{"seq":1,"address":"bob@x","type":"topic_off","topic":"news","name":"Bob Ray",`
  reading = Reading { at: noon(), landing: [], mailer: [raw(heading + field + "}")] }
  var history = after_erasure(if is_later { [] } else { reading.mailer })
  if is_later { history.add(reading) }

  // Bob's form has no such sign, so it's still whole.
  expect history.saved().count("bob ray") == 1
    and history.readings.all(kept => kept.mailer.is_empty())
  expect history.events.any(event => event.address == "bob@x" and event.kind == :topic_off("news"))
}
