test "an address's text shows its chain of parents" {
  var address = Address { level: 0, path: [12, 0] }
  for expected in ["/12/0", "/12/*", "/*/*", "/*/*/*"] {
    expect "{address}" == expected
    address = address.parent()
  }

  expect "{Address { level: 0, path: [] }}" == "/"
}

test "an address's text reads back" (level: u8, path: List<Size>) {
  address = Address { level, path }
  expect Address.parse("{address}") == address
}

test "other text isn't an address" {
  text = each("", "1/2", "//", "/1/", "/*/1", "/-1", "/x", "/1 ", "/99999999999999999999")
  expect Address.parse(text) is none
}

test "an address is under itself and its chain of parents, and nothing else" {
  addresses = ["/", "/*", "/*/*", "/1", "/1/*", "/1/0", "/2/0", "/1/*/*", "/1/0/*", "/1/0/0"].map(
    text => Address.parse(text) else panic("it's an address")
  )
  for inner in addresses {
    chain = [copy inner, inner.parent(), inner.parent().parent()]
    for outer in addresses { expect is_under(inner, outer) == chain.has(outer) }
  }
}
