import ./event { Address }
import ./stories { event_of }

const notes: List<Text> = [
  `ann@x.com`,
  `\u0061nn\u0040x.com`,
  `Ann Lee <ann@x.com>`,
  `Told by\nann@x.com.`,
  `'mailto:ann@x.com'`,
  `https:\/\/x.com\/?ref=ann%40x.com&n=1`,
]

// ## In an event's JSON

test "an event's mention of an address is noticed however it's written" {
  json = `{"address":"bob@x","note":"` + each(notes) + `"}`
  expect has_other(json, event_of("bob@x", :bounced))
}

test "an event's own addresses aren't mentions, however they're escaped" {
  json = `{"address":"bob\u0040x","new_address":"B@y","note":"40% off at https:\/\/x\/?a=%2520"}`
  expect not has_other(json, event_of("bob@x", :address_changed(Address.read("b@y"))))
}

// ## In a line that someone has added to the log

test "an address is found however it's written" {
  expect in_log_line("Support pasted this: {each(notes)}").has("ann@x.com")
}

test "a longer name isn't taken for a shorter one, and an odd address is found whole" {
  found = in_log_line(`Wrote to joann@x.com,ann@x.community and "a=b@x.com".`)
  expect not found.has("ann@x.com") and found.has("a=b@x.com")
}

test "any text can be searched" (text: Text) {
  _ = in_log_line(`\u` + text + `\` + text + "%" + text)
}
