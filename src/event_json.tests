pub fn noon() -> Moment {
  time.parse("2027-01-07T12:00:00Z") else panic("a valid time")
}

pub fn raw(text: Str) -> RawJson { RawJson.read_json(text) else panic("valid JSON") }

// Reads an event of Ann's, with these other fields, at noon.
fn read_at_noon(fields: Str) -> Event {
  read_event(raw(`{"seq":7,"address":"Ann@x",` + fields + "}"), :mailer, 0, noon())
}

fn kind(fields: Str) -> Kind { read_at_noon(fields).kind }

test "each type of event is read" {
  expect kind(`"type":"signed_up","topics":["news"]`) == :signed_up(Frozen.of(["news"]))
  expect kind(`"type":"confirmed","signup_seq":3`) == :confirmed(3)
  expect kind(`"type":"topic_on","topic":"news"`) == :topic_on("news")
  expect kind(`"type":"topic_off","topic":"news"`) == :topic_off("news")
  expect kind(`"type":"address_changed","new_address":"B@x"`)
    == :address_changed(Address.read("b@x"))
  expect kind(`"type":"bounced"`) == :bounced
  expect kind(`"type":"unsubscribed","campaign":12`) == :unsubscribed
  expect kind(`"type":"erased"`) == :erased
  expect kind(`"type":"welcomed"`) == :welcomed
}

test "an unknown or incomplete event is kept as unclear" {
  fields = each(
    `"type":"complained"`,
    `"type":5`,
    `"type":"signed_up","topics":"news"`,
    `"type":"topic_off"`,
    `"type":"address_changed","new_address":" "`,
  )
  expect kind(fields) == :unclear
}

test "a change from a blank address is only a change to the new one, and is nobody's consent" {
  text = `{"seq":7,"address":" ","by":"person","type":"address_changed","new_address":"b@x"}`
  event = read_event(raw(text), :mailer, 0, noon())
  expect event.address == "b@x" and event.new_address() == event.address and event.actor == :other
}

test "an event is only the person's if it says so" {
  expect read_at_noon(`"by":"person"`).actor == :person
  expect read_at_noon(`"by":"consent-sync"`).actor == :sync
  expect read_at_noon(each(`"by":"staff"`, `"by":null`, `"x":1`)).actor == :other
}

test "a time that's missing or still to come isn't trusted" {
  expect read_at_noon(`"at":"2027-01-07T13:05:00+01:00"`).stamp.is_trusted
  expect not read_at_noon(`"at":"2027-01-07T12:05:01Z"`).stamp.is_trusted

  undated = read_at_noon(each(`"at":"yesterday"`, `"at":0`, `"x":1`)).stamp
  expect not undated.is_trusted and undated.at == noon()
}

type Name = at | by | topic | topics | note

table Value | text: Str {
  person    | `"person"`
  huge      | "1e999"
  half_pair | `"\ud83d"`
  nothing   | "null"
  repeats   | `[{"a":1,"a":2}]`
}

test "whatever else it holds, an event with a heading is read, and a no stays one" (
  others: List<(Name, Value)>,
) {
  fields = others.map(((name, value)) => ",\"{name.name}\":{value.text}").join("")
  expect kind(`"type":"unsubscribed"` + fields) is :unsubscribed | :unclear
}

test "fields that the command doesn't read change nothing" (notes: List<Value>) {
  fields = `"at":"2027-01-07T11:00:00Z","by":"person","type":"topic_on","topic":"news"`
  others = notes.map(value => ",\"note\":{value.text}").join("")
  expect read_at_noon(fields + others) == read_at_noon(fields)
}
