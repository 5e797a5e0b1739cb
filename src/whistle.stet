// The whistle code. A pattern is a text of L, for a long blast, and S, for a short one.

pub type Side = starboard | port
pub type Signal = request(Side) | agreement | doubt
pub type DecodeError = not_blasts | unknown_pattern

const min_doubt_blasts = 5

pub fn decode(pattern: Str) -> Signal fails DecodeError {
  if pattern.bytes.any(blast => blast != 'L' and blast != 'S') { fail :not_blasts }
  if pattern.size >= min_doubt_blasts and not pattern.has('L') { return :doubt }

  match pattern {
    "LLS" => :request(:starboard)
    "LLSS" => :request(:port)
    "LSLS" => :agreement
    else => fail :unknown_pattern
  }
}
