// Why no pairing is larger than `pair_up`'s. Each pair that's allowed gets a link, and a link is
// longer than any that could come before it. So the nth pair of any pairing has a link that's at
// least n long, and `pair_up` returns the longest link's run.
part of pairing

spec fn length_of(links: [Link], last: Size?) -> Int {
  at = last else return 0
  if at < links.size { links[at].length } else { 0 }
}

spec fn are_counted(links: [Link]) -> Bool {
  links.all(link => link.length >= 1 and link.length == length_of(links, link.previous) + 1)
}

spec fn are_ranked(links: [Link]) -> Bool {
  every a in links {
    every b in links {
      if comes_before(a.pair, b.pair) { a.length < b.length }
    }
  }
}

// Each allowed pair has a link, if the search reaches it before this train and this sound.
spec fn are_linked_before(
  links: [Link],
  train: Int,
  sound: Int,
  trains: [Expected],
  sounds: [Sound],
  window: Int,
) -> Bool {
  every pair: Pair {
    is_reached = pair.train < train or (pair.train == train and pair.sound < sound)
    if is_reached and is_allowed(pair, trains, sounds, window) {
      links.any(link => link.pair == pair)
    }
  }
}

proof fn has_long_link(links: [Link], pairs: [Pair]) {
  require are_counted(links) and are_ranked(links) and are_rising(pairs)
  require every pair in pairs { links.any(link => link.pair == pair) }
  claim if pairs.last() is some(last) {
    links.any(link => link.pair == last and link.length >= pairs.size)
  }

  if not pairs.is_empty() { has_long_link(links, pairs[..pairs.size - 1]) }
}
