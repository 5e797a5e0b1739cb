// Reads the commands. README.md describes them.
import ./pair { CallSign, Close, DoubtToAll, Intent, Message, Number }
import ./station { Listing }
import ./whistle

pub const max_request_size = 512

pub const max_tag_size = 12

// A caller's name for one question, which the reply repeats. It's no part of the Request, so the
// station can't take a copy with another tag for a new signal.
pub type Tag = Text
  where 1 <= it.size <= max_tag_size and it.bytes.all(c => c.is_letter() or c.is_digit())

pub type Request =
  | signal(Message)
  | doubt_to_all(DoubtToAll)
  | pair(CallSign, CallSign)
  | list(Listing, start: Size)
  | close(Close)

// Each has an address of its own.
pub type Caller = vessel | operator

// A page is far larger than its request. If vessels could ask for one, a forged sender's address
// would turn the station into a way to flood someone else.
pub table may_ask(caller: Caller, request: Request) -> Bool {
  _         | :pair(_, _)      => true
  :vessel   | :signal(_)       => true
  :vessel   | :doubt_to_all(_) => true
  :operator | :list(_, _)      => true
  :operator | :close(_)        => true
  _         | _                => false
}

pub type Mistake =
  | bad_arguments
  | bad_call_sign
  | same_vessel
  | bad_number
  | not_blasts
  | unknown_pattern
  | wrong_address
  | bad_tag

// Returns none if the datagram doesn't begin with a command. Those get no reply, since two servers
// that answered each other's errors would never stop.
pub fn parse(datagram: [u8]) -> Request? fails Mistake {
  spec words = words_of(datagram)

  // It reads the request that the datagram spells, and never turns one away.
  claim if succeeds and result is some(request) { spells(words, request) }
  claim every request: Request {
    if spells(words, request) { succeeds and result == request }
  }

  // Anything else that begins with a command is a mistake.
  claim (succeeds and result is none) == not begins_with_command(words)

  claim (fails :bad_tag) == has_bad_tag(words)
  claim (fails :bad_call_sign) == has_bad_call_sign(words)

  text = datagram.utf8_lossy()
  var command = text.words().list()
  if command is not ["SIGNAL" | "PAIR" | "AGREED" | "ACTIVE" | "CLOSE", ..] { return none }
  if after_hash(command) is some(tag) {
    if Tag.of(tag) is none { fail :bad_tag }
    command.pop()
  }

  match command {
    ["SIGNAL", from, to, number, pattern] => parse_signal(from, to, number, pattern, none)
    ["SIGNAL", from, to, number, pattern, request] => {
      parse_signal(from, to, number, pattern, request)
    }
    ["PAIR", first, second] => {
      (a, b) = parse_vessels(first, second)
      :pair(a, b)
    }
    ["AGREED"] => :list(:agreed, 0)
    ["AGREED", start] => :list(:agreed, parse_position(start))
    ["ACTIVE"] => :list(:active, 0)
    ["ACTIVE", start] => :list(:active, parse_position(start))
    ["CLOSE", overtaker, overtaken, request] => :close(parse_close(overtaker, overtaken, request))
    else => fail :bad_arguments
  }
}

// Returns the datagram's tag if it has a valid one, even if the rest is a mistake.
pub fn parse_tag(datagram: [u8]) -> Tag? {
  claim match tag_in(words_of(datagram)) {
    some(word) if is_tag(word) => result is some(tag) and tag == word
    else => result is none
  }

  text = datagram.utf8_lossy()
  Tag.of(try after_hash(text.words().list()))
}

fn after_hash(words: [Str]) -> Str? { (try words.last()).strip_prefix("#") }

// A command is told just its first mistake, so the order of these lines is part of the protocol.
fn parse_signal(
  from_word: Str,
  to_word: Str,
  number_word: Str,
  pattern: Str,
  request_word: Str?,
) -> Request fails Mistake {
  from = parse_call_sign(from_word)
  receiver = parse_receiver(to_word, pattern)
  request = parse_optional_number(request_word)  // A doubt has no use for it, but it must be valid.
  if receiver is some(to) { check_vessels_differ(from, to) }
  number = parse_number(number_word)
  to = receiver else return :doubt_to_all(DoubtToAll { from, number })

  intent = parse_intent(pattern, request)
  if intent is :finish(finished) and finished >= number { fail :bad_number }
  :signal(Message { from, to, number, intent })
}

// Returns none for a doubt to all. With any other pattern, `*` is read as a call sign, and refused.
fn parse_receiver(word: Str, pattern: Str) -> CallSign? fails Mistake {
  if word == "*" and ((whistle.decode(pattern) is :doubt) catch _ { false }) { return none }
  parse_call_sign(word)
}

fn parse_close(first: Str, second: Str, request: Str) -> Close fails Mistake {
  (overtaker, overtaken) = parse_vessels(first, second)
  Close { overtaker, overtaken, request: parse_number(request) }
}

fn parse_vessels(first: Str, second: Str) -> (CallSign, CallSign) fails Mistake {
  a = parse_call_sign(first)
  b = parse_call_sign(second)
  check_vessels_differ(a, b)
  (a, b)
}

fn check_vessels_differ(a: CallSign, b: CallSign) fails Mistake {
  if a == b { fail :same_vessel }
}

fn parse_intent(pattern: Str, request: Number?) -> Intent fails Mistake {
  signal = whistle.decode(pattern) catch e {
    match e {
      :not_blasts => fail :not_blasts
      :unknown_pattern => fail :unknown_pattern
    }
  }

  match (signal, request) {
    (:request(side), none) => :request(side)
    (:agreement, some(number)) => :agreement(number)
    (:doubt, _) => :doubt  // A doubt isn't turned away for naming the request that it answers.
    (:finish, some(number)) => :finish(number)
    (:request(_), some(_)) | (:agreement, none) | (:finish, none) => fail :bad_arguments
  }
}

fn parse_call_sign(word: Str) -> CallSign fails Mistake {
  CallSign.of(word) else fail :bad_call_sign
}

fn parse_number(word: Str) -> Number fails Mistake {
  digits = word.parse_digits(10) else fail :bad_number
  Number.of(digits) else fail :bad_number
}

fn parse_optional_number(word: Str?) -> Number? fails Mistake { parse_number(try word) }

fn parse_position(word: Str) -> Size fails Mistake {
  digits = word.parse_digits(10) else fail :bad_number
  Size.of(digits) else fail :bad_number
}

// The rest is for the claims. It gives the commands as README.md does, and is kept apart from the
// code that reads them.

pub spec fn words_of(datagram: [u8]) -> List<List<u8>> { datagram.utf8_lossy().word_list() }

// What follows the # of the last word, whether or not it's a valid tag.
pub spec fn tag_in(words: [List<u8>]) -> [u8]? {
  last = words.last() else return none
  last.strip_prefix("#")
}

pub spec fn is_tag(tag: [u8]) -> Bool {
  1 <= tag.size <= 12 and every c in tag { c is 'A'..='Z' | 'a'..='z' | '0'..='9' }
}

pub spec fn has_bad_tag(words: [List<u8>]) -> Bool {
  begins_with_command(words) and tag_in(words) is some(tag) and not is_tag(tag)
}

spec fn is_call_sign(word: [u8]) -> Bool {
  1 <= word.size <= 16 and every c in word { c is 'A'..='Z' | '0'..='9' }
}

// Whether a command has a bad call sign, and neither a bad tag nor the wrong number of words.
pub spec fn has_bad_call_sign(words: [List<u8>]) -> Bool {
  match tag_in(words) {
    some(tag) => is_tag(tag) and has_bad_call_sign_untagged(words[..words.size - 1])
    none => has_bad_call_sign_untagged(words)
  }
}

spec fn has_bad_call_sign_untagged(words: [List<u8>]) -> Bool {
  is_signal = 5 <= words.size <= 6 and words[0] == "SIGNAL"
  is_to_all = is_signal and words[2] == "*" and is_doubt_pattern(words[4])
  has_call_signs = is_signal
    or (words.size == 3 and words[0] == "PAIR")
    or (words.size == 4 and words[0] == "CLOSE")

  has_call_signs and not (is_call_sign(words[1]) and (is_to_all or is_call_sign(words[2])))
}

pub spec fn spells(words: [List<u8>], request: Request) -> Bool {
  match tag_in(words) {
    some(tag) => is_tag(tag) and spells_untagged(words[..words.size - 1], request)
    none => spells_untagged(words, request)
  }
}

spec fn spells_untagged(words: [List<u8>], request: Request) -> Bool {
  match request {
    :signal(message) => 5 <= words.size <= 6
      and words[0] == "SIGNAL"
      and words[1] == message.from
      and words[2] == message.to
      and spells_number(words[3], message.number)
      and match message.intent {
        :request(:starboard) => words[4] == "LLS" and words.size == 5
        :request(:port) => words[4] == "LLSS" and words.size == 5
        :agreement(answered) =>
          words[4] == "LSLS" and words.size == 6 and spells_number(words[5], answered)
        :doubt => spells_doubt(words)
        :finish(finished) => words[4] == "LSSL"
          and words.size == 6
          and spells_number(words[5], finished)
          and finished < message.number
      }
    :doubt_to_all(doubt) => 5 <= words.size <= 6
      and words[0] == "SIGNAL"
      and words[1] == doubt.from
      and words[2] == "*"
      and spells_number(words[3], doubt.number)
      and spells_doubt(words)
    :pair(a, b) =>
      words.size == 3 and words[0] == "PAIR" and words[1] == a and words[2] == b and a != b
    :list(listing, start) => 1 <= words.size <= 2
      and (if listing == :agreed { words[0] == "AGREED" } else { words[0] == "ACTIVE" })
      and if words.size == 1 { start == 0 } else { spells_number(words[1], start) }
    :close(close) => words.size == 4
      and words[0] == "CLOSE"
      and words[1] == close.overtaker
      and words[2] == close.overtaken
      and spells_number(words[3], close.request)
  }
}

spec fn spells_doubt(words: [List<u8>]) -> Bool {
  words.size >= 5
    and is_doubt_pattern(words[4])
    and (words.size == 5 or words[5].parse_digits(10) is some(answered) and answered >= 1)
}

spec fn is_doubt_pattern(word: [u8]) -> Bool {
  word.size >= 5 and every blast in word { blast == 'S' }
}

pub spec fn begins_with_command(words: [List<u8>]) -> Bool {
  words.size > 0
    and (words[0] == "SIGNAL"
      or words[0] == "PAIR"
      or words[0] == "AGREED"
      or words[0] == "ACTIVE"
      or words[0] == "CLOSE")
}

pub spec fn spells_number(word: [u8], number: Int) -> Bool { word.parse_digits(10) == number }
