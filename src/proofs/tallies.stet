// Why the regions' counts add up to the whole.
part of tallies

proof fn groups_add_up(
  decisions: [Decision],
  by_region: Map<Text, List<Decision>>,
  tally: [RegionCounts],
) {
  require every decision in decisions { by_region.has(decision.filing.region) }
  require every region, group in by_region {
    identical(group, decisions.filter(decision => decision.filing.region == region))
  }

  require tally.size == by_region.size
  require every i in 0..tally.size {
    are_counts_of(tally[i].counts, by_region.entry_list()[i].value)
  }

  claim tally.sum(line => line.counts.admitted) == admitted_in(decisions).size
  claim tally.sum(line => line.counts.rejected) == rejected_in(decisions).size

  sum_by_groups(
    decisions,
    decision => decision.filing.region,
    by_region,
    decision => Int(decision.is_admitted()),
  )
  sum_by_groups(
    decisions,
    decision => decision.filing.region,
    by_region,
    decision => Int(not decision.is_admitted()),
  )
}
