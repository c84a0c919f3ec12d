// Why merging the channels' decisions in date order gives a list that's right as a whole.
part of occupancy

spec fn is_right_by_channel(decisions: [Decision], standing: [Filing], bands: Bands) -> Bool {
  (every decision in decisions { bands.distances.has(decision.filing.channel.band) })
    and every channel: Channel {
      is_right_for_channel(
        on_channel(decisions, channel),
        holdings_on(standing, channel),
        distance_for(bands, channel),
      )
    }
}

proof fn adding_a_channel(
  done: [Decision],
  added: [Decision],
  channel: Channel,
  standing: [Filing],
  bands: Bands,
) {
  require is_right_by_channel(done, standing, bands), bands.distances.has(channel.band)
  require is_right_for_channel(added, holdings_on(standing, channel), distance_for(bands, channel))
  require every decision in done { decision.filing.channel != channel }
  require every decision in added { decision.filing.channel == channel }
  claim is_right_by_channel(done + added, standing, bands)

  prove every other: Channel {
    identical(
      on_channel(done + added, other),
      if other == channel { added } else { on_channel(done, other) },
    )
  }
}

proof fn merging_is_right(
  merged: [Decision],
  unsorted: [Decision],
  standing: [Filing],
  bands: Bands,
) {
  require is_right_by_channel(unsorted, standing, bands), is_permutation(merged, unsorted)
  require is_in_order(merged), has_distinct_names(merged)
  claim is_right(merged, standing, bands)

  prove every channel: Channel {
    identical(on_channel(merged, channel), on_channel(unsorted, channel))
  } by {
    merging_keeps_a_channel(merged, unsorted, channel)
  }

  prove every place in 0..merged.size {
    merged[place].clashes == rules.names_in_the_way(
      holdings_on(standing, merged[place].filing.channel),
      on_channel(merged[..place], merged[place].filing.channel),
      merged[place].filing,
      distance_for(bands, merged[place].filing.channel),
    )
  } by {
    channel = merged[place].filing.channel
    right_at(merged, place, holdings_on(standing, channel), distance_for(bands, channel))
  }
}

proof fn merging_keeps_a_channel(merged: [Decision], unsorted: [Decision], channel: Channel) {
  require is_permutation(merged, unsorted), is_in_order(on_channel(unsorted, channel))
  require is_in_order(merged), has_distinct_names(merged)
  claim identical(on_channel(merged, channel), on_channel(unsorted, channel))

  // With no ties, a channel's decisions have only one order, so the merge can't have changed it.
  permutation_sorted(
    on_channel(unsorted, channel),
    on_channel(merged, channel),
    (a, b) => comes_first(a.filing, b.filing),
  )
}

proof fn right_at(decisions: [Decision], place: Int, standing: [Filing], distance: Int) {
  require 0 <= place < decisions.size
  require is_right_for_channel(
    on_channel(decisions, decisions[place].filing.channel),
    standing,
    distance,
  )
  claim decisions[place].clashes == rules.names_in_the_way(
    standing,
    on_channel(decisions[..place], decisions[place].filing.channel),
    decisions[place].filing,
    distance,
  )

  channel = decisions[place].filing.channel
  earlier = on_channel(decisions[..place], channel)
  whole = on_channel(decisions, channel)
  prove identical(whole, earlier + [decisions[place]] + on_channel(decisions[place + 1..], channel))
}
