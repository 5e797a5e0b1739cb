// What the station knows of each vessel, apart from what its pairs know.
import ./pair { CallSign, DoubtToAll, Message }

type Vessel {
  positions: List<Int> = [],  // of its pairs in the station's list, in order
  latest_doubt: Int = 0,      // the highest number of its doubts to all
}

// A vessel is never removed, so one that finds the roster full is never in a pair.
pub type Roster {
  pub readonly max_pairs: Int,
  vessels: Map<CallSign, Vessel> = Map(),
  pub readonly pairs: ProofOnly<List<(CallSign, CallSign)>> = proof_only([]),
  pub readonly doubts: ProofOnly<List<DoubtToAll>> = proof_only([]),
}
  // It has each pair under both of its vessels, once and in order, and under no other.
  claim every position, (a, b) in @pairs {
    @positions_of(a).has(position) and @positions_of(b).has(position)
  }

  claim every name, vessel in @vessels {
    is_ascending(vessel.positions) and every position in vessel.positions {
      0 <= position < @pairs.size and is_part_of(name, @pairs[position])
    }
  }

  // No run of signals can make it grow without end, and pairs alone never fill it.
  claim @max_pairs >= 1 and @vessels.size <= 3 * @max_pairs + 1
  claim @vessels.size <= 2 * @pairs.size + @doubts.size

  // It has each vessel's latest doubt to all, unless that vessel can never be in a pair.
  claim every doubt in @doubts {
    doubt.number <= @latest_doubt(doubt.from) or not @has_room_for(doubt.from)
  }

  claim every name, vessel in @vessels {
    vessel.latest_doubt == 0 or has_doubted(@doubts, name, vessel.latest_doubt)
  }

pub spec fn is_part_of(name: CallSign, pair: (CallSign, CallSign)) -> Bool {
  name == pair.0 or name == pair.1
}

pub spec fn is_ascending(positions: [Int]) -> Bool {
  every i in 0..positions.size, j in 0..i { positions[j] < positions[i] }
}

// Whether the vessel has sounded a doubt to all with that number or a higher one.
pub spec fn has_doubted(doubts: [DoubtToAll], name: CallSign, number: Int) -> Bool {
  any doubt in doubts { doubt.from == name and doubt.number >= number }
}

pub fn Roster.new(max_pairs: Int) -> Roster {
  require max_pairs >= 1

  Roster { max_pairs }
}

// The pairs themselves need at most two vessels each. The third is for those that have only
// sounded a doubt to all.
const vessels_per_pair = 3

pub fn Roster.has_room_for(self, name: CallSign) -> Bool {
  claim result == (@vessels.has(name) or @vessels.size < 3 * @max_pairs)

  @vessels.size / vessels_per_pair < @max_pairs or @vessels.has(name)
}

pub fn Roster.positions_of(self, name: CallSign) -> [Int] {
  if @vessels.get(name) is some(vessel) { vessel.positions } else { [] }
}

pub fn Roster.latest_doubt(self, name: CallSign) -> Int { @vessels.get(name)?.latest_doubt else 0 }

// A doubt to all makes old what a doubt to that one vessel would.
pub fn Roster.outdates(self, message: Message) -> Bool {
  message.intent is not :finish(_) and message.number <= @latest_doubt(message.from)
}

pub fn Roster.add_pair(edit self, a: CallSign, b: CallSign, position: Int) {
  proved require a != b and position == @pairs.size
  proved require @has_room_for(a) and @has_room_for(b)
  claim @pairs == old @pairs + [(a, b)] and @doubts == old @doubts
  claim every name: CallSign { @latest_doubt(name) == (old self).latest_doubt(name) }

  @vessels.get_or_insert(a, Vessel {}).positions.push(position)
  @vessels.get_or_insert(b, Vessel {}).positions.push(position)
  @pairs = proof_only(@pairs + [(a, b)])
}

// If there's no room for its sender, there's none for a request that it should hold back.
pub fn Roster.record(edit self, doubt: DoubtToAll) {
  claim @doubts == old @doubts + [doubt] and @pairs == old @pairs
  claim every name: CallSign { @latest_doubt(name) >= (old self).latest_doubt(name) }

  if @has_room_for(doubt.from) {
    edit vessel = @vessels.get_or_insert(doubt.from, Vessel {})
    vessel.latest_doubt = max(vessel.latest_doubt, doubt.number)
  }

  @doubts = proof_only(@doubts + [doubt])
}
