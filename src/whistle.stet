// The whistle code. A pattern is a text of L, for a long blast, and S, for a short one.

pub type Side = starboard | port
pub type Signal = request(Side) | agreement | doubt | finish
pub type DecodeError = not_blasts | unknown_pattern

const min_doubt_blasts = 5

spec fn is_doubt(pattern: Str) -> Bool {
  pattern.size >= 5 and every blast in pattern.bytes { blast == 'S' }
}

pub fn decode(pattern: Str) -> Signal fails DecodeError {
  claim succeeds == (pattern is "LLS" | "LLSS" | "LSLS" | "LSSL" or is_doubt(pattern))
  claim if succeeds {
    match result {
      :request(:starboard) => pattern == "LLS"
      :request(:port) => pattern == "LLSS"
      :agreement => pattern == "LSLS"
      :doubt => is_doubt(pattern)
      :finish => pattern == "LSSL"
    }
  }

  if pattern.bytes.any(blast => blast != 'L' and blast != 'S') { fail :not_blasts }
  if pattern.size >= min_doubt_blasts and not pattern.has('L') { return :doubt }

  match pattern {
    "LLS" => :request(:starboard)
    "LLSS" => :request(:port)
    "LSLS" => :agreement
    "LSSL" => :finish
    else => fail :unknown_pattern
  }
}
