// What it means for a list of decisions to be right. Only claims use these definitions, and
// guarantees.stet shows that the spec's rules follow from them.
import ./contest { Decision }
import ./filings { Bands, Channel, Filing, comes_first, too_close }

// The decisions are in date order, and each is the one that the standing holdings and the decisions
// before it call for.
pub spec fn is_right(decisions: [Decision], standing: [Filing], bands: Bands) -> Bool {
  is_in_order(decisions)
    and (every decision in decisions { bands.distances.has(decision.filing.channel.band) })
    and every place in 0..decisions.size {
      decisions[place].clashes == names_in_the_way(
        holdings_on(standing, decisions[place].filing.channel),
        on_channel(decisions[..place], decisions[place].filing.channel),
        decisions[place].filing,
        distance_for(bands, decisions[place].filing.channel),
      )
    }
}

// The same, for the decisions of a single channel.
pub spec fn is_right_for_channel(decisions: [Decision], standing: [Filing], distance: Int) -> Bool {
  is_in_order(decisions) and every place in 0..decisions.size {
    decisions[place].clashes
      == names_in_the_way(standing, decisions[..place], decisions[place].filing, distance)
  }
}

pub spec fn is_in_order(decisions: [Decision]) -> Bool {
  decisions.sorted((a, b) => comes_first(a.filing, b.filing))
}

pub spec fn has_distinct_names(decisions: [Decision]) -> Bool {
  decisions.all_distinct(decision => decision.filing.name_bytes)
}

pub spec fn filings_of(decisions: [Decision]) -> [Filing] {
  decisions.map(decision => decision.filing)
}

pub spec fn admitted_in(decisions: [Decision]) -> [Decision] {
  decisions.filter(decision => decision.is_admitted())
}

pub spec fn rejected_in(decisions: [Decision]) -> [Decision] {
  decisions.filter(decision => not decision.is_admitted())
}

// The names of the holdings that are too close to `filing`, with the standing ones first.
pub spec fn names_in_the_way(
  standing: [Filing],
  earlier: [Decision],
  filing: Filing,
  distance: Int,
) -> [Text] {
  names_too_close(standing, filing, distance)
    + earlier
      .filter(other => other.is_admitted() and too_close(other.filing, filing, distance))
      .map(other => other.filing.name)
}

pub spec fn names_too_close(holdings: [Filing], filing: Filing, distance: Int) -> [Text] {
  holdings.filter(holding => too_close(holding, filing, distance)).map(holding => holding.name)
}

pub spec fn holdings_on(holdings: [Filing], channel: Channel) -> [Filing] {
  holdings.filter(holding => holding.channel == channel)
}

pub spec fn on_channel(decisions: [Decision], channel: Channel) -> [Decision] {
  decisions.filter(decision => decision.filing.channel == channel)
}

// The two are for one channel, and are too close for its band.
pub spec fn clash(a: Filing, b: Filing, bands: Bands) -> Bool {
  a.channel == b.channel and too_close(a, b, distance_for(bands, a.channel))
}

pub spec fn has_no_clash(holdings: [Filing], bands: Bands) -> Bool {
  every later in 0..holdings.size {
    every earlier in 0..later { not clash(holdings[earlier], holdings[later], bands) }
  }
}

pub spec fn are_in_table(holdings: [Filing], bands: Bands) -> Bool {
  every holding in holdings { bands.distances.has(holding.channel.band) }
}

// The 0 is never relied on, since `is_right` also says that each band is in the table.
pub spec fn distance_for(bands: Bands, channel: Channel) -> Int {
  bands.distances.get(channel.band) else 0
}
