// Sorts numbered items into numbered chains, each of which is a doubly linked list. Adding or
// removing an item takes the same time in any chain. A set for each chain would do that too, but
// would take far more memory when most chains are short.

type Link { previous: Size? = none, next: Size? = none }

// Ranks fall along a chain, so they say which item has to come next.
spec data Member { chain: Int, rank: Int }

pub type Chains {
  heads: List<Size?> = [],
  links: List<Link> = [],
  members: ProofOnly<List<Member?>> = proof_only([]),
}
  claim @members.size == @links.size

  // A chain begins with its item of the highest rank.
  claim every chain, head in @heads {
    if head is some(item) { @has(chain, item) and @links[item].previous is none }
  }

  claim every item, each in @members {
    if each is some(member) {
      0 <= member.chain < @heads.size
        and @heads[member.chain] is some(head)
        and (item == head or member.rank < @rank(head))
    }
  }

  // The links agree both ways, and stay within a chain.
  claim every item, each in @members {
    if each is some(member) and @links[item].next is some(next) {
      @has(member.chain, next) and @links[next].previous == item and @rank(next) < member.rank
    }
  }

  claim every item, each in @members {
    if each is some(member) {
      match @links[item].previous {
        some(previous) => @has(member.chain, previous) and @links[previous].next == item
        none => @heads[member.chain] == item
      }
    }
  }

  // They skip no item.
  claim every item, each in @members, other in 0..@members.size {
    if each is some(member)
        and other != item
        and @has(member.chain, other)
        and @rank(other) <= member.rank {
      @links[item].next is some(next) and (other == next or @rank(other) < @rank(next))
    }
  }

pub spec fn Chains.chain_count(self) -> Int { @heads.size }
pub spec fn Chains.item_count(self) -> Int { @links.size }

pub spec fn Chains.chain_of(self, item: Int) -> Int? {
  if 0 <= item < @members.size and @members[item] is some(member) { member.chain } else { none }
}

spec fn Chains.has(self, chain: Int, item: Int) -> Bool { @chain_of(item) == chain }

spec fn Chains.rank(self, item: Int) -> Int {
  if 0 <= item < @members.size and @members[item] is some(member) { member.rank } else { 0 }
}

pub fn Chains.new() -> Chains { Chains {} }

pub fn Chains.add_chain(edit self) {
  claim @chain_count() == (old self).chain_count() + 1 and @item_count() == (old self).item_count()
  claim every item: Int { @chain_of(item) == (old self).chain_of(item) }

  @heads.push(none)
}

// The new item is in no chain.
pub fn Chains.add_item(edit self) {
  claim @item_count() == (old self).item_count() + 1 and @chain_count() == (old self).chain_count()
  claim every item: Int { @chain_of(item) == (old self).chain_of(item) }

  @links.push(Link {})
  @members = proof_only(@members + [none])
}

pub fn Chains.link(edit self, chain: Size, item: Size) {
  proved require chain < @chain_count() and item < @item_count() and @chain_of(item) is none
  claim @chain_count() == (old self).chain_count() and @item_count() == (old self).item_count()
  claim every other: Int {
    @chain_of(other) == if other == item { chain } else { (old self).chain_of(other) }
  }

  next = @heads[chain]
  spec rank = if next is some(first) { @rank(first) + 1 } else { 0 }
  if next is some(first) { @links[first].previous = item }
  @links[item] = Link { previous: none, next }
  @heads[chain] = item
  @members = proof_only(@members[..item] + [Member { chain, rank }] + @members[item + 1..])
}

pub fn Chains.unlink(edit self, chain: Size, item: Size) {
  proved require @chain_of(item) == chain
  claim @chain_count() == (old self).chain_count() and @item_count() == (old self).item_count()
  claim every other: Int {
    @chain_of(other) == if other == item { none } else { (old self).chain_of(other) }
  }

  link = @links[item]
  if link.next is some(next) { @links[next].previous = link.previous }
  match link.previous {
    some(previous) => @links[previous].next = link.next
    none => @heads[chain] = link.next
  }

  @members = proof_only(@members[..item] + [none] + @members[item + 1..])
}

// Returns the chain's items, each once and in no useful order.
pub fn Chains.items_of(self, chain: Size) -> List<Int> {
  proved require chain < @chain_count()
  claim every item: Int { result.has(item) == (@chain_of(item) == chain) }
  claim every i in 0..result.size, j in 0..i { result[i] != result[j] }

  var items = List<Int>(), next = @heads[chain]
  while next is some(item) {
    invariant if next is some(at) { @has(chain, at) }
    invariant every each: Int {
      items.has(each)
        == (@has(chain, each)
          and not (next is some(at) and (each == at or @rank(each) < @rank(at))))
    }

    items.push(item)
    next = @links[item].next
  }

  items
}
