// Pairs trains with events, one to one and in order.
part proofs/pairing

import ./level { Level }
import ./ticks { Span }

// A train, as far as pairing is concerned. `at` is its timetabled time plus its delay.
pub data Expected { at: Int, min_peak: Level }

// An event, as far as pairing is concerned.
pub data Sound { span: Span, peak: Level, could_be_train: Bool }

// Positions in the lists of trains and of sounds.
pub data Pair { train: Size, sound: Size }

pub fn Sound.suits(self, train: Expected, window: Int) -> Bool {
  claim result
    == (@could_be_train and @peak >= train.min_peak and is_within(@span, train.at, window))

  is_near = @span.start - window <= train.at < @span.end + window
  @could_be_train and @peak >= train.min_peak and is_near
}

pub spec fn is_within(span: Span, tick: Int, window: Int) -> Bool {
  span.start - window <= tick and tick <= span.end - 1 + window
}

// A run of pairs that ends in `pair`, and goes on backward through the link at `previous`.
// `distance` is the total time between its trains and their sounds.
data Link { pair: Pair, previous: Size?, length: Int, distance: Int }

fn better_of(links: [Link], first: Size?, second: Size?) -> Size? {
  claim result == first or result == second
  claim if are_counted(links) {
    length_of(links, result) == max(length_of(links, first), length_of(links, second))
  }

  a = links[first else return second]
  b = links[second else return first]
  if (b.length, -b.distance) > (a.length, -a.distance) { second } else { first }
}

// Pairs as many trains as it can, and of the ways to do that, takes the one in which they're
// nearest to their times. Giving each train the nearest free sound would let a late train lose its
// sound to the next train.
pub fn pair_up(trains: [Expected], sounds: [Sound], window: Int) -> List<Pair> {
  proved require are_sorted(trains, sounds)
  claim is_pairing(result, trains, sounds, window)
  claim every other: List<Pair> {
    if is_pairing(other, trains, sounds, window) { other.size <= result.size }
  }

  // `ending_at` has the best run so far that ends at each sound. The sounds before `first_open` are
  // too early for this train and all later ones, and `settled` is the best run among those.
  var links = List<Link>(), ending_at = List<Size?>.filled(sounds.size, none)
  var settled: Size? = none, first_open = 0
  for train, expected in trains {
    invariant ends_before(links, settled, train, first_open)

    // `has_long_link` needs these once every train has had its turn.
    invariant are_counted(links)
      and are_ranked(links)
      and are_linked_before(links, train, 0, trains, sounds, window)

    while first_open < sounds.size and sounds[first_open].span.end + window <= expected.at {
      invariant every at in 0..first_open { sounds[at].span.end + window <= expected.at }

      settled = better_of(links, settled, ending_at[first_open])
      first_open += 1
    }

    var previous = settled, sound = first_open
    while sound < sounds.size and sounds[sound].span.start - window <= expected.at {
      invariant is_chained(links)
        and links.all(link => is_allowed(link.pair, trains, sounds, window))
      invariant ends_before(links, previous, train, sound)
      invariant every at, last in ending_at {
        ends_before(links, last, if at < sound { train + 1 } else { train }, at + 1)
      }

      // A later pair's link is longer, and each allowed pair so far has a link.
      invariant are_ranked(links)
      invariant are_linked_before(links, train, sound, trains, sounds, window)
      invariant links.all(
        link => link.pair.train < train or (link.pair.train == train and link.pair.sound < sound)
      )

      // `ending_at` has the longest run that ends at each sound.
      invariant links.all(link => link.length <= length_of(links, ending_at[link.pair.sound]))

      // `settled` is the longest that ends before the open sounds.
      invariant links.all(
        link => link.pair.sound >= first_open or link.length <= length_of(links, settled)
      )

      // `previous` is the longest that this pair could follow.
      invariant links.all(
        link => link.pair.train >= train
          or link.pair.sound >= sound
          or link.length <= length_of(links, previous)
      )

      without_train = ending_at[sound]
      if sounds[sound].suits(expected, window) {
        distance = sounds[sound].span.distance_to(expected.at)
        links.push(extended(links, previous, Pair { train, sound }, distance))
        ending_at[sound] = better_of(links, without_train, links.size - 1)
      }

      previous = better_of(links, previous, without_train)
      sound += 1
    }
  }

  for at, last in ending_at {
    invariant every done in 0..at {
      length_of(links, ending_at[done]) <= length_of(links, settled)
    }

    settled = better_of(links, settled, last)
  }

  prove every other: List<Pair> {
    if is_pairing(other, trains, sounds, window) { other.size <= length_of(links, settled) }
  } by {
    has_long_link(links, other)
  }

  pairs_in(links, settled)
}

fn extended(links: [Link], previous: Size?, pair: Pair, distance: Int) -> Link {
  earlier = links[previous else return Link { pair, previous, length: 1, distance }]
  Link { pair, previous, length: earlier.length + 1, distance: earlier.distance + distance }
}

fn pairs_in(links: [Link], last: Size?) -> List<Pair> {
  proved require is_chained(links)
  claim every pair in result { links.any(link => link.pair == pair) }
  claim are_rising(result)
  claim if are_counted(links) { result.size == length_of(links, last) }

  var pairs = List<Pair>(), next = last
  while next is some(at) {
    invariant every i in 1..pairs.size { comes_before(pairs[i], pairs[i - 1]) }
    invariant if are_counted(links) {
      pairs.size + length_of(links, next) == length_of(links, last)
    }

    pairs.push(links[at].pair)
    next = links[at].previous
  }

  pairs.reversed()
}

pub spec fn are_sorted(trains: [Expected], sounds: [Sound]) -> Bool {
  (every at in 1..trains.size { trains[at - 1].at <= trains[at].at })
    and every later in 0..sounds.size {
      every earlier in 0..later { sounds[earlier].span.start <= sounds[later].span.start }
    }
}

pub spec fn is_pairing(pairs: [Pair], trains: [Expected], sounds: [Sound], window: Int) -> Bool {
  are_rising(pairs) and pairs.all(pair => is_allowed(pair, trains, sounds, window))
}

pub spec fn are_rising(pairs: [Pair]) -> Bool {
  every at in 1..pairs.size { comes_before(pairs[at - 1], pairs[at]) }
}

pub spec fn is_allowed(pair: Pair, trains: [Expected], sounds: [Sound], window: Int) -> Bool {
  pair.train < trains.size
    and pair.sound < sounds.size
    and sounds[pair.sound].could_be_train
    and sounds[pair.sound].peak >= trains[pair.train].min_peak
    and is_within(sounds[pair.sound].span, trains[pair.train].at, window)
}

pub spec fn comes_before(a: Pair, b: Pair) -> Bool { a.train < b.train and a.sound < b.sound }

spec fn ends_before(links: [Link], last: Size?, train: Int, sound: Int) -> Bool {
  at = last else return true
  at < links.size and links[at].pair.train < train and links[at].pair.sound < sound
}

spec fn is_chained(links: [Link]) -> Bool {
  links.all(link => ends_before(links, link.previous, link.pair.train, link.pair.sound))
}
