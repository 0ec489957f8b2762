test "an address is found however it's written" {
  value = each(
    `ANN@x.com`,
    `\u0041nn\u0040x.com`,
    `Ann Lee <ann@x.com>`,
    `Told by\nann@x.com.`,
    `'mailto:ann@x.com'`,
    `https:\/\/x.com\/?ref=ann%40x.com&n=1`,
  )
  text = `{"address":"bob@x.com","note":"` + value + `"}`
  expect all_in(text, [Address.read("bob@x.com")]).has(Address.read("ann@x.com"))
}

test "a longer address isn't taken for a shorter one, and an odd one is found whole" {
  found = all_in(`["joann@x.com","ann@x.com.au","a=b@x.com"]`, [])
  expect not found.has(Address.read("ann@x.com")) and found.has(Address.read("a=b@x.com"))
}

test "any text can be searched" (text: Text) { _ = all_in(`\u` + text + `\` + text, []) }
