// The proof that an operator who reads a list's pages in turn is shown each overtake once.
part of station

// An operator reads `pages` in turn from the start, each from the station as it is by then. An
// overtake that belongs in the list all the while is listed exactly once, unless its page is still
// to come.
pub proof fn is_listed_once(
  stations: [Station],
  pages: [Page],
  listing: Listing,
  page_size: Size,
  overtake: Overtake,
) {
  require page_size > 0, stations.size == pages.size, pages.size > 0
  require pages[0] == stations[0].page(listing, 0, page_size)
  require every i in 1..pages.size {
    stations[i].keeps_positions_of(stations[i - 1])
      and pages[i - 1].next is some(start)
      and pages[i] == stations[i].page(listing, start, page_size)
  }

  require every station in stations {
    belongs_in(listing, station.status(overtake.overtaker, overtake.overtaken), overtake)
  }

  spec position = stations[0].position_of(pair_of(overtake))
  spec last = pages.size - 1
  claim stations[last].position_of(pair_of(overtake)) == position
  claim pages.sum(page => page.count_of(overtake))
    == if pages[last].next is some(next) and position >= next { 0 } else { 1 }

  if last > 0 {
    is_listed_once(stations[..last], pages[..last], listing, page_size, overtake)
    position_is_kept(stations[last - 1], stations[last], overtake)
  }
}

proof fn position_is_kept(earlier: Station, later: Station, overtake: Overtake) {
  require later.keeps_positions_of(earlier), earlier.position_of(pair_of(overtake)) >= 0
  claim later.position_of(pair_of(overtake)) == earlier.position_of(pair_of(overtake))
}
