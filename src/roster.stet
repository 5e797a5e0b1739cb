// What the station knows of each vessel, apart from what its pairs know.
import ./pair { CallSign, DoubtToAll, Message }

type Vessel {
  positions: List<Int> = [],  // of its pairs in the station's list, in order
  latest_doubt: Int = 0,      // the highest number of its doubts to all
}

// A vessel is never removed, so one that finds the roster full is never in a pair.
pub type Roster { vessels: Map<CallSign, Vessel> = Map() }

pub fn Roster.new() -> Roster { Roster {} }

// The pairs themselves need at most two vessels each. The third is for those that have only
// sounded a doubt to all.
const vessels_per_pair = 3

pub fn Roster.has_room_for(self, name: CallSign, max_pairs: Int) -> Bool {
  @vessels.size / vessels_per_pair < max_pairs or @vessels.has(name)
}

pub fn Roster.positions_of(self, name: CallSign) -> [Int] {
  if @vessels.get(name) is some(vessel) { vessel.positions } else { [] }
}

pub fn Roster.latest_doubt(self, name: CallSign) -> Int { @vessels.get(name)?.latest_doubt else 0 }

// A doubt to all makes old what a doubt to that one vessel would.
pub fn Roster.outdates(self, message: Message) -> Bool {
  message.intent is not :finish(_) and message.number <= @latest_doubt(message.from)
}

pub fn Roster.add_pair(edit self, a: CallSign, b: CallSign, position: Int) {
  @vessels.get_or_insert(a, Vessel {}).positions.push(position)
  @vessels.get_or_insert(b, Vessel {}).positions.push(position)
}

pub fn Roster.record(edit self, doubt: DoubtToAll) {
  @vessels.get_or_insert(doubt.from, Vessel {}).latest_doubt = doubt.number
}
