// The final statement of each rule that's proved of the decisions, by its number in NOTES.md.
// None of this is run, and the lemmas behind it are in proofs/guarantees.stet.
//
// main.stet proves `is_right` of the decisions that are saved, so what follows from that here holds
// of the reports. What's said of an Index or a Contest holds at every moment of an audit.
import ./contest { Contest, Decision, in_date_order }
import ./filings { Bands, Channel, Filing, comes_first, too_close }
import ./occupancy { Index }
import ./reports
import ./rules {
  admitted_in, clash, distance_for, filings_of, has_distinct_names, has_no_clash, holdings_on,
  is_right, names_in_the_way, on_channel, rejected_in,
}

part proofs/guarantees

pub spec fn new_register(standing: [Filing], decisions: [Decision]) -> [Filing] {
  standing + admitted_filings(decisions)
}

pub spec fn admitted_filings(decisions: [Decision]) -> [Filing] {
  filings_of(admitted_in(decisions))
}

// These are the rows that are saved.
pub proof fn new_register_is_saved(standing: [Filing], decisions: [Decision]) {
  claim reports.register_rows(standing, decisions)
    == [reports.filing_columns]
      + new_register(standing, decisions).map(holding => reports.row_for(holding))
}

// Rule 2, for the reports. No two holdings in the new register clash.
pub proof fn new_register_has_no_clash(standing: [Filing], decisions: [Decision], bands: Bands) {
  require is_right(decisions, standing, bands)
  claim if has_no_clash(standing, bands) { has_no_clash(new_register(standing, decisions), bands) }

  // For two new holdings, that's so whichever way round they're measured, and whatever is standing.
  claim every i in 0..decisions.size {
    every j in 0..decisions.size {
      if i != j and decisions[i].is_admitted() and decisions[j].is_admitted() {
        not clash(decisions[i].filing, decisions[j].filing, bands)
      }
    }
  } by {
    clashes_are_earlier_holdings(decisions, standing, bands, max(i, j))
  }

  if has_no_clash(standing, bands) {
    register_is_that_of_date_order(decisions, standing, bands)
    one_by_one_makes_no_clash(standing, filings_of(decisions), bands)
  }
}

// Rule 2, at every moment. No two filings that hold a channel are too close for its band, whichever
// way round they're measured.
pub proof fn holdings_never_clash(index: Index, channel: Channel, i: Size, j: Size) {
  require index.contests.has(channel)
  require i != j, i < index.contests[channel].filings.size, j < index.contests[channel].filings.size
  require index.contests[channel].is_admitted[i], index.contests[channel].is_admitted[j]
  claim index.bands.distances.get(channel.band) is some(distance)
    and not too_close(
      index.contests[channel].filings[i],
      index.contests[channel].filings[j],
      distance,
    )
}

// Nor is any of them too close to a standing holding.
pub proof fn holdings_never_clash_with_standing(index: Index, channel: Channel, place: Size) {
  require index.contests.has(channel), place < index.contests[channel].filings.size
  require index.contests[channel].is_admitted[place]
  claim every holding in index.standing {
    not clash(holding, index.contests[channel].filings[place], index.bands)
  }
}

// Rule 3, for the reports. The new register is what admitting the filings one by one in date order
// would give.
pub proof fn register_is_that_of_date_order(
  decisions: [Decision],
  standing: [Filing],
  bands: Bands,
) {
  require is_right(decisions, standing, bands)
  claim in_date_order(filings_of(decisions))
  claim new_register(standing, decisions)
    == one_by_one_nationwide(standing, filings_of(decisions), bands)

  registers_agree_so_far(decisions, standing, bands, decisions.size)
}

// The register that admitting these filings one by one would give, on any channels and bands.
pub spec fn one_by_one_nationwide(standing: [Filing], filings: [Filing], bands: Bands) -> [Filing] {
  last = filings.last() else return standing
  register = one_by_one_nationwide(standing, filings[..filings.size - 1], bands)
  if any holding in register { clash(holding, last, bands) } { register } else { register + [last] }
}

// A set of filings has only one right list of decisions, so no other order can matter.
pub proof fn only_one_list_is_right(
  a: [Decision],
  b: [Decision],
  standing: [Filing],
  bands: Bands,
) {
  require is_right(a, standing, bands), is_right(b, standing, bands), has_distinct_names(a)
  require is_permutation(filings_of(a), filings_of(b))
  claim a == b

  only_one_order(filings_of(a), filings_of(b))
  same_decisions(a, b, standing, bands, a.size)
}

// Rule 3, at every moment. A channel's holdings are what its filings so far give in date order.
pub proof fn channel_is_that_of_date_order(contest: Contest) {
  claim in_date_order(contest.filings)
  claim contest.standing + holdings(contest, contest.filings.size)
    == one_by_one_on_channel(contest.standing, contest.filings, contest.distance)

  channels_agree_so_far(contest, contest.filings.size)
}

// The holdings that admitting these filings one by one would give, if all are for one channel.
pub spec fn one_by_one_on_channel(
  standing: [Filing],
  filings: [Filing],
  distance: Int,
) -> [Filing] {
  last = filings.last() else return standing
  register = one_by_one_on_channel(standing, filings[..filings.size - 1], distance)
  if any holding in register { too_close(holding, last, distance) } {
    register
  } else {
    register + [last]
  }
}

// The admitted ones among a contest's first `count` filings.
pub spec fn holdings(contest: Contest, count: Int) -> [Filing] {
  if not 0 < count <= contest.filings.size { return [] }
  earlier = holdings(contest, count - 1)
  if contest.is_admitted[count - 1] { earlier + [contest.filings[count - 1]] } else { earlier }
}

// Two contests that were given the same filings, in any orders, end up the same.
pub proof fn arrival_order_is_ignored(a: Contest, b: Contest) {
  require a.distance == b.distance, a.standing == b.standing
  require is_permutation(a.filings, b.filings)
  require every i in 0..a.filings.size {
    every j in 0..i { a.filings[i].name_bytes != a.filings[j].name_bytes }
  }

  claim a.filings == b.filings and a.is_admitted == b.is_admitted

  same_admissions(a, b, a.filings.size)
}

// Rule 4. The register has a row for each of the first, and the rejections for each of the second.
pub proof fn each_decision_is_in_one_report(decisions: [Decision]) {
  claim is_permutation(admitted_in(decisions) + rejected_in(decisions), decisions)
}

// Rule 5. A rejection names just the standing and earlier holdings that it clashes with.
pub proof fn rejections_name_their_holdings(
  decisions: [Decision],
  standing: [Filing],
  bands: Bands,
  loser: Decision,
) {
  require is_right(decisions, standing, bands), has_distinct_names(decisions), decisions.has(loser)

  // Each name is that of a holding in the new register that clashes with it.
  claim every name in loser.clashes {
    any holding in new_register(standing, decisions) {
      holding.name == name and clash(holding, loser.filing, bands)
    }
  }

  // Nobody loses to a filing that was itself rejected, or was filed later.
  claim every name in loser.clashes {
    (any holding in standing { holding.name == name and clash(holding, loser.filing, bands) })
      or any winner in decisions { winner.filing.name == name and beats(winner, loser, bands) }
  }

  // No holding that's in the way goes unnamed.
  claim every holding in standing {
    if clash(holding, loser.filing, bands) { loser.clashes.has(holding.name) }
  }

  claim every winner in decisions {
    if beats(winner, loser, bands) { loser.clashes.has(winner.filing.name) }
  }

  if decisions.find(loser) is some(place) {
    clashes_are_earlier_holdings(decisions, standing, bands, place)
  }
}

pub spec fn beats(winner: Decision, loser: Decision, bands: Bands) -> Bool {
  winner.is_admitted()
    and comes_first(winner.filing, loser.filing)
    and clash(winner.filing, loser.filing, bands)
}

// Rule 7. A standing holding keeps its place, and no other row has its name.
pub proof fn standing_holding_is_kept_once(standing: [Filing], decisions: [Decision], place: Size) {
  require place < standing.size, standing.all_distinct(holding => holding.name)
  require every decision in decisions { decision.filing.name != standing[place].name }
  claim new_register(standing, decisions)[place] == standing[place]
  claim every row, holding in new_register(standing, decisions) {
    row == place or holding.name != standing[place].name
  }
}

// Rule 8. If the filings of `second` are all dated after those of `first`, then auditing them on
// top of the first register ends as one audit of both would. More quarters follow by repeating it.
pub proof fn quarters_add_up(
  standing: [Filing],
  first: [Decision],
  second: [Decision],
  pooled: [Decision],
  bands: Bands,
) {
  require is_right(first, standing, bands), is_right(second, new_register(standing, first), bands)
  require is_right(pooled, standing, bands), has_distinct_names(pooled)
  require is_permutation(filings_of(pooled), filings_of(first) + filings_of(second))
  require every early in first {
    every late in second { early.filing.filed < late.filing.filed }
  }

  claim new_register(new_register(standing, first), second) == new_register(standing, pooled)

  register_is_that_of_date_order(first, standing, bands)
  register_is_that_of_date_order(second, new_register(standing, first), bands)
  register_is_that_of_date_order(pooled, standing, bands)
  only_one_order(filings_of(pooled), filings_of(first) + filings_of(second))
  admitting_in_two_parts(standing, filings_of(first), filings_of(second), bands)
}
