import ./replies

fn signal(number: Number, intent: Intent) -> Request {
  :signal(Message { from: "ADA", to: "BEA", number, intent })
}

expect parse("SIGNAL ADA BEA 1 LLS") == signal(1, :request(:starboard))
expect parse("SIGNAL ADA BEA 2 LLSS\r\n") == signal(2, :request(:port))
expect parse("SIGNAL ADA BEA 3 LSLS 9\n") == signal(3, :agreement(9))
expect parse("SIGNAL ADA BEA 4 SSSSS 9") == signal(4, :doubt)
expect parse("SIGNAL ADA BEA 9223372036854775807 SSSSS") == signal(Int.max_value(), :doubt)
expect parse("SIGNAL ADA BEA 8 LSSL 7") == signal(8, :finish(7))
expect parse("PAIR ADA 0123456789ABCDEF") == :pair("ADA", "0123456789ABCDEF")
expect parse("CLOSE ADA BEA 7") == :close(Close { overtaker: "ADA", overtaken: "BEA", request: 7 })
expect parse("AGREED\n") == :list(:agreed, 0)
expect parse("AGREED 17") == :list(:agreed, 17)
expect parse("AGREED 72057594037927936") == :list(:agreed, 1 << 56)
expect parse("ACTIVE") == :list(:active, 0)
expect parse("ACTIVE 72057594037927936") == :list(:active, 1 << 56)

expect parse(each("AGREED -1", "AGREED x", "AGREED 9223372036854775807")) fails :bad_number
expect parse("AGREED 72057594037927937") fails :bad_number
expect parse(each("ACTIVE -1", "ACTIVE x", "ACTIVE 72057594037927937")) fails :bad_number
expect parse("SIGNAL ADA BEA 8 LSSL {each(0, 8, 9)}") fails :bad_number
expect parse("SIGNAL ADA BEA 1 LLX") fails :not_blasts
expect parse("SIGNAL ADA BEA 1 LLL") fails :unknown_pattern
expect parse(each("SIGNAL ADA ADA 1 LLS", "PAIR ADA ADA", "CLOSE ADA ADA 7")) fails :same_vessel

// A bad REQUEST is named before any other mistake but a bad call sign.
expect parse(
  "SIGNAL {each("ADA ADA 1 LSLS", "ADA BEA 1 LLX", "ADA BEA 1 LLS")} 0"
) fails :bad_number

test "a command needs just the right number of words" {
  line = each(
    "SIGNAL",
    "SIGNAL ADA BEA LLS",
    "SIGNAL ADA BEA 1 LSLS",
    "SIGNAL ADA BEA 8 LSSL",
    "SIGNAL ADA BEA 8 LSSL 7 6",
    "SIGNAL ADA BEA 1 LLS 1",
    "SIGNAL ADA BEA 1 LLS\nSIGNAL ADA BEA 2 LLS",
    "PAIR ADA",
    "AGREED 1 2",
    "ACTIVE 1 2",
    "CLOSE",
    "CLOSE ADA BEA",
    "CLOSE ADA BEA 7 8",
  )
  expect parse(line) fails :bad_arguments
}

test "a call sign is up to 16 capitals and digits" {
  name = each("ada", "A-1", "ÅSA", "0123456789ABCDEFG")
  line = each(
    "SIGNAL {name} BEA 1 LLS",
    "SIGNAL BEA {name} 1 LLS",
    "PAIR BEA {name}",
    "CLOSE {name} BEA 1",
    "CLOSE BEA {name} 1",
  )
  expect parse(line) fails :bad_call_sign
}

test "a doubt to all may have more blasts, a request's number and a tag" {
  datagram = "SIGNAL ADA * 8 {each("SSSSS", "SSSSSSS")}{each("", " 7", " 9")}{each("", " #d")}"
  expect parse(datagram) == :doubt_to_all(DoubtToAll { from: "ADA", number: 8 })
}

expect parse("SIGNAL ADA * {each("0 SSSSS", "x SSSSS", "8 SSSSS 0")}") fails :bad_number
expect parse(each("SIGNAL ADA * 8", "SIGNAL ADA * 8 SSSSS 7 6")) fails :bad_arguments

test "a star is a bad call sign everywhere but as a doubt's TO" {
  line = each(
    "SIGNAL ADA * 8 {each("LLS", "LLSS", "LSLS", "LSLS 7", "LSSL 7", "SSSS", "SSSSX")}",
    "SIGNAL ADA * 0 LLS",
    "SIGNAL {each("* *", "* BEA", "ada *", "ADA **")} 8 SSSSS",
    "PAIR {each("* *", "* BEA", "ADA *")}",
    "CLOSE {each("* *", "* BEA", "ADA *")} 7",
  )
  expect parse(line) fails :bad_call_sign
}

test "a call sign may have any capital or digit, at any length up to 16, and no other byte" {
  for byte in 0..256 {
    for size in 1..=17 {
      name = List.filled(size, u8(byte))
      is_accepted = (parse(concat(["PAIR ADA ", name])) is not none) catch _ { false }
      expect is_accepted
        == (size <= 16 and "ABCDEFGHIJKLMNOPQRSTUVWXYZ0123456789".bytes.has(name[0]))
    }
  }
}

test "a number is positive, and fits in 63 bits" {
  number = each("0", "-1", "+1", "1.0", "x", "9223372036854775808", "9".repeat(40))
  line =
    each("SIGNAL ADA BEA {number} LLS", "SIGNAL ADA BEA 1 LSLS {number}", "CLOSE ADA BEA {number}")
  expect parse(line) fails :bad_number
}

test "a tag may have any letter or digit, at any length up to 12, and no other byte" {
  allowed = "ABCDEFGHIJKLMNOPQRSTUVWXYZabcdefghijklmnopqrstuvwxyz0123456789"
  for byte in 0..256 {
    for size in 1..=13 {
      tag = List.filled(size, u8(byte))
      datagram = concat(["AGREED #", tag])
      if size <= 12 and allowed.bytes.has(tag[0]) {
        expect parse(datagram) == :list(:agreed, 0)
          and replies.tag_line(parse_tag(datagram)) == "tag {tag.utf8_lossy()}\n"
      } else {
        expect parse(datagram) fails :bad_tag
        expect replies.tag_line(parse_tag(datagram)) == ""
      }
    }
  }
}

test "a message reads back as it was written" (message: Message) {
  blasts = match message.intent {
    :request(:starboard) => "LLS"
    :request(:port) => "LLSS"
    :agreement(request) => "LSLS {request}"
    :doubt => "SSSSS"
    :finish(request) => "LSSL {request}"
  }

  datagram = "SIGNAL {message.from} {message.to} {message.number} {blasts}"
  if message.intent is :finish(request) and request >= message.number {
    expect parse(datagram) fails :bad_number
  } else {
    expect parse(datagram) == :signal(message)
  }
}
