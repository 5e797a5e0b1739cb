type Small = Int where 0 <= it < 6

// Each step takes its item out of its chain, or else puts it in the chain that's drawn.
test "each chain has just the items that were linked to it" (steps: List<(Small, Bool)>) {
  var chains = Chains(), model = Map<Int, Size>()
  for _ in 0..2 { chains.add_chain() }
  for _ in 0..6 { chains.add_item() }

  for (item, is_second) in steps {
    if model.swap_remove(item) is some(chain) {
      chains.unlink(chain, item)
    } else {
      model[item] = if is_second { 1 } else { 0 }
      chains.link(model[item], item)
    }

    for chain in 0..2 {
      expect chains.items_of(chain).sorted()
        == model.filter((_, each) => each == chain).keys().sorted()
    }
  }
}
