// What follows from the claims of Contest and Index, in the spec's own terms. None of this is run.
import ./contest { Contest, in_date_order }
import ./filings { Channel, Filing, comes_first, too_close }
import ./occupancy { Index }

// No two holdings on one channel are too close for its band, whichever way round they're measured.
pub proof fn holdings_never_clash(index: Index, channel: Channel, i: Size, j: Size) {
  require index.contests.has(channel)
  require i != j, i < index.contests[channel].filings.size, j < index.contests[channel].filings.size
  require index.contests[channel].is_admitted[i], index.contests[channel].is_admitted[j]
  claim index.bands.distances.get(channel.band) is some(distance)
    and not too_close(
      index.contests[channel].filings[i],
      index.contests[channel].filings[j],
      distance,
    )
}

// The register that admitting these filings one by one would give.
pub spec fn one_by_one(filings: [Filing], distance: Int) -> [Filing] {
  last = filings.last() else return []
  register = one_by_one(filings[..filings.size - 1], distance)
  if any holding in register { too_close(holding, last, distance) } {
    register
  } else {
    register + [last]
  }
}

// The admitted ones among a contest's first `count` filings.
pub spec fn holdings(contest: Contest, count: Int) -> [Filing] {
  if not 0 < count <= contest.filings.size { return [] }
  earlier = holdings(contest, count - 1)
  if contest.is_admitted[count - 1] { earlier + [contest.filings[count - 1]] } else { earlier }
}

pub proof fn register_is_that_of_date_order(contest: Contest) {
  claim in_date_order(contest.filings)
  claim holdings(contest, contest.filings.size) == one_by_one(contest.filings, contest.distance)

  agrees_so_far(contest, contest.filings.size)
}

proof fn agrees_so_far(contest: Contest, count: Int) {
  require 0 <= count <= contest.filings.size
  claim holdings(contest, count) == one_by_one(contest.filings[..count], contest.distance)
  claim every place in 0..count {
    if contest.is_admitted[place] { holdings(contest, count).has(contest.filings[place]) }
  }

  claim every holding in holdings(contest, count) {
    any place in 0..count {
      contest.is_admitted[place] and contest.filings[place] == holding
    }
  }

  if count > 0 { agrees_so_far(contest, count - 1) }
}

// Two contests that were given the same filings, in any orders, end up the same.
pub proof fn arrival_order_is_ignored(a: Contest, b: Contest) {
  require a.distance == b.distance, is_permutation(a.filings, b.filings)
  require every i in 0..a.filings.size {
    every j in 0..i { a.filings[i].name_bytes != a.filings[j].name_bytes }
  }

  claim a.filings == b.filings and a.is_admitted == b.is_admitted

  prove a.filings == b.filings by { only_one_order(a.filings, b.filings) }

  same_standing(a, b, a.filings.size)
}

proof fn only_one_order(a: [Filing], b: [Filing]) {
  require is_permutation(a, b), in_date_order(a), in_date_order(b)
  require every i in 0..a.size {
    every j in 0..i { a[i].name_bytes != a[j].name_bytes }
  }

  claim a == b

  permutation_sorted(a, b, (x, y) => comes_first(x, y))
}

proof fn same_standing(a: Contest, b: Contest, count: Int) {
  require a.distance == b.distance, a.filings == b.filings, 0 <= count <= a.filings.size
  claim every place in 0..count { a.is_admitted[place] == b.is_admitted[place] }

  if count > 0 { same_standing(a, b, count - 1) }
}
