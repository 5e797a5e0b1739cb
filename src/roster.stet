// What the station knows of each vessel, apart from what its pairs know.
import ./chains { Chains }
import ./pair { CallSign, DoubtToAll, has_doubted_to_all }

// A vessel is never removed, so one that finds the roster full is never in a pair.
pub type Roster {
  pub readonly max_pairs: Int,
  vessels: Map<CallSign, Int> = Map(),  // with the highest number of its doubts to all, or 0

  // Each pair has an item for each of its two vessels. The chain at a vessel's position has its
  // item of each active pair, which is one that isn't clear.
  chains: Chains = Chains(),
  pub readonly pairs: ProofOnly<List<(CallSign, CallSign)>> = proof_only([]),
  pub readonly doubts: ProofOnly<List<DoubtToAll>> = proof_only([]),
}
  claim @chains.chain_count() == @vessels.size and @chains.item_count() == 2 * @pairs.size

  // It has each active pair under both of its vessels, and any other pair under none.
  claim every position, (a, b) in @pairs {
    a != b
      and @vessels.has(a)
      and @vessels.has(b)
      and if @is_active(position) {
        @chains.chain_of(first_item(position)) == @vessels.position(a)
          and @chains.chain_of(second_item(position)) == @vessels.position(b)
      } else {
        @chains.chain_of(second_item(position)) is none
      }
  }

  // No run of signals can make it grow without end. The `+ 1` is there because a new pair's two
  // vessels are both asked about before either is added, so both get in if there's room for one.
  claim @max_pairs >= 1 and @vessels.size <= 3 * @max_pairs + 1

  // Pairs alone never fill it.
  claim @vessels.size <= 2 * @pairs.size + @doubts.size

  // It has each vessel's highest doubt to all, unless that vessel can never be in a pair.
  claim every doubt in @doubts {
    doubt.number <= @highest_to_all(doubt.from) or not @has_room_for(doubt.from)
  }

  claim every name, number in @vessels { number == 0 or has_doubted_to_all(@doubts, name, number) }

// The items are numbered in the order of the station's list of pairs, two to a pair.
fn first_item(position: Size) -> Int { 2 * position }
fn second_item(position: Size) -> Int { 2 * position + 1 }
fn position_of(item: Int) -> Int { item / 2 }

pub spec fn Roster.is_active(self, position: Int) -> Bool {
  opaque
  0 <= position < @pairs.size and @chains.chain_of(first_item(position)) is not none
}

// Whether the two differ only in which pairs are active.
pub spec fn Roster.has_same_vessels(self, other: Roster) -> Bool {
  identical(@vessels, other.vessels)
    and @max_pairs == other.max_pairs
    and @pairs == other.pairs
    and @doubts == other.doubts
}

pub spec fn is_part_of(name: CallSign, pair: (CallSign, CallSign)) -> Bool {
  name == pair.0 or name == pair.1
}

pub spec fn is_ascending(positions: [Int]) -> Bool {
  every i in 0..positions.size, j in 0..i { positions[j] < positions[i] }
}

pub fn Roster.new(max_pairs: Int) -> Roster {
  require max_pairs >= 1

  Roster { max_pairs }
}

// The pairs themselves need at most two vessels each. The third is for those that have only
// sounded a doubt to all.
const vessels_per_pair = 3

pub fn Roster.has_room_for(self, name: CallSign) -> Bool {
  claim result == (@vessels.has(name) or @vessels.size < 3 * @max_pairs)

  // Multiplying would overflow for a very large `max_pairs`. A claim's arithmetic is exact.
  @vessels.size / vessels_per_pair < @max_pairs or @vessels.has(name)
}

// Returns where the vessel's active pairs are in the station's list, in order.
pub fn Roster.active_positions(self, name: CallSign) -> List<Int> {
  claim is_ascending(result)
  claim every position: Int {
    result.has(position)
      == (0 <= position < @pairs.size
        and @is_active(position)
        and is_part_of(name, @pairs[position]))
  }

  vessel = @vessels.position(name) else return []
  items = @chains.items_of(vessel)
  prove every item in items {
    0 <= position_of(item) < @pairs.size
      and @is_active(position_of(item))
      and is_part_of(name, @pairs[position_of(item)])
  }

  // A pair's two vessels differ, so no chain has both of its items.
  prove every i in 0..items.size, j in 0..i { position_of(items[i]) != position_of(items[j]) }
  items.map(item => position_of(item)).sorted()
}

// The highest number of the vessel's doubts to all, or 0 if none is remembered.
pub fn Roster.highest_to_all(self, name: CallSign) -> Int { @vessels.get(name) else 0 }

// The new pair isn't active.
pub fn Roster.add_pair(edit self, a: CallSign, b: CallSign) {
  proved require a != b and @has_room_for(a) and @has_room_for(b)
  claim @pairs == old @pairs + [(a, b)] and @doubts == old @doubts
  claim every name: CallSign { @highest_to_all(name) == (old self).highest_to_all(name) }
  claim every position: Int { @is_active(position) == (old self).is_active(position) }

  _ = find_or_add_vessel(edit @vessels, edit @chains, a)
  _ = find_or_add_vessel(edit @vessels, edit @chains, b)
  @chains.add_item()
  @chains.add_item()
  @pairs = proof_only(@pairs + [(a, b)])
}

// Returns the vessel's position. A new one is added, with its chain.
fn find_or_add_vessel(
  edit vessels: Map<CallSign, Int>,
  edit chains: Chains,
  name: CallSign,
) -> Int {
  vessel_count = vessels.size
  position = vessels.position_or_insert(name, 0)
  if position == vessel_count { chains.add_chain() }
  position
}

pub fn Roster.set_active(edit self, position: Int, pair: (CallSign, CallSign), is_active: Bool) {
  proved require 0 <= position < @pairs.size and @pairs[position] == pair
  proved require @is_active(position) != is_active
  claim never panics
  claim @is_active(position) == is_active
  claim every other: Int {
    other == position or @is_active(other) == (old self).is_active(other)
  }

  claim @has_same_vessels(old self)

  first = @vessels.position(pair.0) else panic("a pair's vessels are in the roster")
  second = @vessels.position(pair.1) else panic("a pair's vessels are in the roster")
  if is_active {
    @chains.link(first, first_item(position))
    @chains.link(second, second_item(position))
  } else {
    @chains.unlink(first, first_item(position))
    @chains.unlink(second, second_item(position))
  }
}

// If there's no room for its sender, there's none for a request that it should hold back.
pub fn Roster.record(edit self, doubt: DoubtToAll) {
  claim @doubts == old @doubts + [doubt] and @pairs == old @pairs
  claim every name: CallSign { @highest_to_all(name) >= (old self).highest_to_all(name) }
  claim every position: Int { @is_active(position) == (old self).is_active(position) }

  if @has_room_for(doubt.from) {
    edit highest = @vessels.value_at(find_or_add_vessel(edit @vessels, edit @chains, doubt.from))
    highest = max(highest, doubt.number)
  }

  @doubts = proof_only(@doubts + [doubt])
}
