// What follows from `is_right` and the claims of Contest and Index, in the spec's own terms. The
// rules' numbers are those of NOTES.md. None of this is run.
import ./contest { Contest, Decision, in_date_order }
import ./filings { Bands, Channel, Filing, comes_first, too_close }
import ./occupancy { Index }
import ./rules {
  admitted_in, clash, distance_for, filings_of, has_distinct_names, holdings_on, is_right,
  names_in_the_way, on_channel, rejected_in,
}

part proofs/guarantees

// Rule 2. No two filings in the register clash, whichever way round they're measured.
pub proof fn register_has_no_clash(
  decisions: [Decision],
  standing: [Filing],
  bands: Bands,
  i: Size,
  j: Size,
) {
  require is_right(decisions, standing, bands), i != j, i < decisions.size, j < decisions.size
  require decisions[i].is_admitted(), decisions[j].is_admitted()
  claim not clash(decisions[i].filing, decisions[j].filing, bands)

  clashes_are_earlier_holdings(decisions, standing, bands, max(i, j))
}

// The register that admitting these filings one by one would give, over all channels.
pub spec fn plain_register(standing: [Filing], filings: [Filing], bands: Bands) -> [Filing] {
  last = filings.last() else return standing
  register = plain_register(standing, filings[..filings.size - 1], bands)
  if any holding in register { clash(holding, last, bands) } { register } else { register + [last] }
}

pub spec fn admitted_filings(decisions: [Decision]) -> [Filing] {
  filings_of(admitted_in(decisions))
}

// Rule 3. The register is what admitting the filings one by one in date order would give.
pub proof fn whole_register_is_that_of_date_order(
  decisions: [Decision],
  standing: [Filing],
  bands: Bands,
) {
  require is_right(decisions, standing, bands)
  claim in_date_order(filings_of(decisions))
  claim standing + admitted_filings(decisions)
    == plain_register(standing, filings_of(decisions), bands)

  registers_agree_so_far(decisions, standing, bands, decisions.size)
}

// Rule 3. A set of filings has only one right list of decisions, so the workers' order can't
// matter.
pub proof fn only_one_list_is_right(
  a: [Decision],
  b: [Decision],
  standing: [Filing],
  bands: Bands,
) {
  require is_right(a, standing, bands), is_right(b, standing, bands), has_distinct_names(a)
  require is_permutation(filings_of(a), filings_of(b))
  claim a == b

  only_one_order(filings_of(a), filings_of(b))
  same_decisions(a, b, standing, bands, a.size)
}

// Rule 4. The register has a row for each of the first, and the rejections for each of the second.
pub proof fn each_decision_is_in_one_report(decisions: [Decision]) {
  claim is_permutation(admitted_in(decisions) + rejected_in(decisions), decisions)
}

// Rule 5. Nobody loses to a filing that was itself rejected or was filed later, or to a holding
// that doesn't clash, and no holding that's in the way goes unnamed.
pub proof fn rejections_name_their_holdings(
  decisions: [Decision],
  standing: [Filing],
  bands: Bands,
  loser: Decision,
) {
  require is_right(decisions, standing, bands), has_distinct_names(decisions), decisions.has(loser)
  claim every name in loser.clashes {
    (any holding in standing { holding.name == name and clash(holding, loser.filing, bands) })
      or any winner in decisions { winner.filing.name == name and beats(winner, loser, bands) }
  }

  claim every holding in standing {
    if clash(holding, loser.filing, bands) { loser.clashes.has(holding.name) }
  }

  claim every winner in decisions {
    if beats(winner, loser, bands) { loser.clashes.has(winner.filing.name) }
  }

  if decisions.find(loser) is some(place) {
    clashes_are_earlier_holdings(decisions, standing, bands, place)
  }
}

pub spec fn beats(winner: Decision, loser: Decision, bands: Bands) -> Bool {
  winner.is_admitted()
    and comes_first(winner.filing, loser.filing)
    and clash(winner.filing, loser.filing, bands)
}

// The rest is about the index, and so holds at every moment of an audit.

// No two holdings on one channel are too close for its band, whichever way round they're measured.
pub proof fn holdings_never_clash(index: Index, channel: Channel, i: Size, j: Size) {
  require index.contests.has(channel)
  require i != j, i < index.contests[channel].filings.size, j < index.contests[channel].filings.size
  require index.contests[channel].is_admitted[i], index.contests[channel].is_admitted[j]
  claim index.bands.distances.get(channel.band) is some(distance)
    and not too_close(
      index.contests[channel].filings[i],
      index.contests[channel].filings[j],
      distance,
    )
}

// Nor is any of them too close to a standing holding.
pub proof fn holdings_never_clash_with_standing(index: Index, channel: Channel, place: Size) {
  require index.contests.has(channel), place < index.contests[channel].filings.size
  require index.contests[channel].is_admitted[place]
  claim every holding in index.standing {
    not clash(holding, index.contests[channel].filings[place], index.bands)
  }
}

// The register that admitting these filings one by one would give.
pub spec fn one_by_one(standing: [Filing], filings: [Filing], distance: Int) -> [Filing] {
  last = filings.last() else return standing
  register = one_by_one(standing, filings[..filings.size - 1], distance)
  if any holding in register { too_close(holding, last, distance) } {
    register
  } else {
    register + [last]
  }
}

// The admitted ones among a contest's first `count` filings.
pub spec fn holdings(contest: Contest, count: Int) -> [Filing] {
  if not 0 < count <= contest.filings.size { return [] }
  earlier = holdings(contest, count - 1)
  if contest.is_admitted[count - 1] { earlier + [contest.filings[count - 1]] } else { earlier }
}

pub proof fn register_is_that_of_date_order(contest: Contest) {
  claim in_date_order(contest.filings)
  claim contest.standing + holdings(contest, contest.filings.size)
    == one_by_one(contest.standing, contest.filings, contest.distance)

  agrees_so_far(contest, contest.filings.size)
}

proof fn agrees_so_far(contest: Contest, count: Int) {
  require 0 <= count <= contest.filings.size
  claim contest.standing + holdings(contest, count)
    == one_by_one(contest.standing, contest.filings[..count], contest.distance)
  claim every place in 0..count {
    if contest.is_admitted[place] { holdings(contest, count).has(contest.filings[place]) }
  }

  claim every holding in holdings(contest, count) {
    any place in 0..count {
      contest.is_admitted[place] and contest.filings[place] == holding
    }
  }

  if count > 0 { agrees_so_far(contest, count - 1) }
}

// Two contests that were given the same filings, in any orders, end up the same.
pub proof fn arrival_order_is_ignored(a: Contest, b: Contest) {
  require a.distance == b.distance, a.standing == b.standing
  require is_permutation(a.filings, b.filings)
  require every i in 0..a.filings.size {
    every j in 0..i { a.filings[i].name_bytes != a.filings[j].name_bytes }
  }

  claim a.filings == b.filings and a.is_admitted == b.is_admitted

  prove a.filings == b.filings by { only_one_order(a.filings, b.filings) }

  same_standing(a, b, a.filings.size)
}

pub proof fn only_one_order(a: [Filing], b: [Filing]) {
  require is_permutation(a, b), in_date_order(a), in_date_order(b)
  require every i in 0..a.size {
    every j in 0..i { a[i].name_bytes != a[j].name_bytes }
  }

  claim a == b

  permutation_sorted(a, b, (x, y) => comes_first(x, y))
}

proof fn same_standing(a: Contest, b: Contest, count: Int) {
  require a.distance == b.distance, a.standing == b.standing
  require a.filings == b.filings, 0 <= count <= a.filings.size
  claim every place in 0..count { a.is_admitted[place] == b.is_admitted[place] }

  if count > 0 { same_standing(a, b, count - 1) }
}
