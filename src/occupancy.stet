// The occupancy index, which says who holds each channel.
import ./contest { Contest, Decision, has_room_for, is_held_by }
import ./filings { Bands, Channel, Filing, comes_first }
import ./rules {
  distance_for, filings_of, has_distinct_names, holdings_on, is_in_order, is_right,
  is_right_for_channel, on_channel,
}

part proofs/occupancy

pub type Index {
  pub readonly bands: Bands,
  pub readonly contests: Map<Channel, Contest>,
  pub readonly standing: ProofOnly<List<Filing>>,
  pub readonly submitted: ProofOnly<List<Filing>>,
}
  claim every filing: Filing {
    @submitted.count_of(filing)
      == @contests.values().sum(contest => contest.filings.count_of(filing))
  }

  claim every channel, contest in @contests {
    @bands.distances.get(channel.band) == contest.distance
  }
  claim every channel, contest in @contests {
    every filing in contest.filings { filing.channel == channel }
  }

  // Each standing holding is in its channel's contest, and no other is.
  claim every holding in @standing { @contests.has(holding.channel) }
  claim every channel, contest in @contests { contest.standing == holdings_on(@standing, channel) }

// The filings that have been submitted for `channel`.
pub spec fn filings_for(index: Index, channel: Channel) -> [Filing] {
  if index.contests.get(channel) is some(contest) { contest.filings } else { [] }
}

pub fn Index.new(take bands: Bands, standing: [Filing]) -> Index {
  require every holding in standing { bands.distances.has(holding.channel.band) }
  claim identical(result.bands, old bands) and result.submitted.size == 0
  claim result.standing == standing

  var contests = Map<Channel, Contest>()
  for channel, holdings in standing.group_by(holding => copy holding.channel) {
    contests[channel] = Contest.new(bands.distances[channel.band], holdings)
  }

  Index { bands, contests, standing: proof_only(standing), submitted: proof_only([]) }
}

// Returns true if `filing` is admitted, which is final unless an earlier one is submitted later.
pub fn Index.submit(edit self, take filing: Filing) -> Bool {
  require @bands.distances.has(filing.channel.band)
  claim identical(@bands, old @bands) and @submitted == old @submitted + [old filing]
  claim @standing == old @standing
  claim is_permutation(
    filings_for(self, old filing.channel),
    filings_for(old self, old filing.channel) + [old filing],
  )
  claim every other: Channel {
    other == old filing.channel or @contests.get(other) == (old @contests).get(other)
  }

  // Only a standing or earlier holding on its channel can keep a filing out, and the answer says if
  // it got in.
  claim result == match (old @contests).get(old filing.channel) {
    some(contest) => has_room_for(contest, old filing)
    none => true
  }

  claim result == is_held_by(@contests[old filing.channel], old filing)

  @submitted = proof_only(@submitted + [filing])
  distance = @bands.distances[filing.channel.band]
  edit contest = @contests.get_or_insert(filing.channel, Contest.new(distance, []))
  contest.enter(filing)
}

// Returns a decision for each filing, in order of precedence.
pub fn Index.decisions(self) -> List<Decision> {
  // Each filing is decided as many times as it was submitted.
  claim every filing: Filing {
    result.count(decision => decision.filing == filing)
      == @contests.values().sum(contest => contest.filings.count_of(filing))
  }

  claim is_permutation(filings_of(result), @submitted)
  claim is_in_order(result)
  claim if has_distinct_names(result) { is_right(result, @standing, @bands) }

  var decisions = List<Decision>()
  for channel, contest in @contests {
    // Each channel so far is right by itself.
    invariant is_right_by_channel(decisions, @standing, @bands)

    channel_decisions = contest.decisions()
    proof adding_a_channel(decisions, channel_decisions, channel, @standing, @bands)
    decisions.append(channel_decisions)
  }

  spec unsorted = decisions
  decisions.sort_with((a, b) => a.filing.precedes(b.filing))
  proof if has_distinct_names(decisions) {
    merging_is_right(decisions, unsorted, @standing, @bands)
  }

  decisions
}
