import ./event { Address }
import ./stories { event_of }

test "an address is found however it's written" {
  text = each(
    `ann@x.com`,
    `\u0061nn\u0040x.com`,
    `Ann Lee <ann@x.com>`,
    `Told by\nann@x.com.`,
    `'mailto:ann@x.com'`,
    `https:\/\/x.com\/?ref=ann%40x.com&n=1`,
  )
  expect all_in(text).has("ann@x.com")
  expect has_other(`{"address":"bob@x","note":"` + text + `"}`, event_of("bob@x", :bounced))
}

test "an event's own addresses aren't mentions, however they're escaped" {
  json = `{"address":"bob\u0040x","new_address":"B@y","note":"40% off at https:\/\/x\/?a=%2520"}`
  expect not has_other(json, event_of("bob@x", :address_changed(Address.read("b@y"))))
}

test "a longer name isn't taken for a shorter one, and an odd address is found whole" {
  found = all_in(`["joann@x.com","ann@x.community","a=b@x.com"]`)
  expect not found.has("ann@x.com") and found.has("a=b@x.com")
}

test "any text can be searched" (text: Text) { _ = all_in(`\u` + text + `\` + text + "%" + text) }
