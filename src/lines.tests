test "a datagram has three tags and a message" {
  expect parse("ann shop.example err out of  stock\n") == Line {
    customer: "ann",
    site: "shop.example",
    severity: :err,
    message: "out of  stock".bytes,
  }

  expect parse("ann shop debug")?.message.is_empty() == true
}

test "a datagram with a bad tag isn't a line" {
  datagram =
    each("", "ann", "ann shop", "ann  info x", "ann shop loud x", "ann * info x", "é a info x")
  expect parse(datagram) is none
}

test "a name may be as long as a domain's" {
  expect parse("ann {"a".repeat(253)} info x") is not none
  expect parse("ann {"a".repeat(254)} info x") is none
}

test "a line break doesn't start a line with other tags" {
  expect parse("ann shop info x\nbob blog info y")?.message == "x\nbob blog info y".bytes
}

expect escape("café\n\u{1b}[0m\\") == `café\x0a\x1b[0m\x5c`
expect escape([0xff, 'a', 0xc3]) == `\xffa\xc3`

test "an escaped message is one line, and loses nothing" (message: List<u8>) {
  text = escape(message)
  expect not text.has('\n') and not text.has('\r')
  expect text.replace("%", "%25").replace(`\x`, "%").bytes.percent_decode() == message
}
