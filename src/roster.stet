// What the station knows of each vessel, so that a doubt to all needn't look through every pair.
import ./pair { CallSign }

// `positions` are those of its pairs in the station's list, in order.
type Vessel { positions: List<Int> = [] }

pub type Roster { vessels: Map<CallSign, Vessel> = Map() }

pub fn Roster.new() -> Roster { Roster {} }

pub fn Roster.positions_of(self, name: CallSign) -> [Int] {
  if @vessels.get(name) is some(vessel) { vessel.positions } else { [] }
}

pub fn Roster.add_pair(edit self, a: CallSign, b: CallSign, position: Int) {
  @vessels.get_or_insert(a, Vessel {}).positions.push(position)
  @vessels.get_or_insert(b, Vessel {}).positions.push(position)
}
