// The holdings that an audit starts from.
import json
import ./filings { Bands, Channel, Filing, too_close }
import ./rules { are_in_table, clash, distance_for, has_no_clash, holdings_on }
import ./separation { Metres }

part proofs/standing

// The rows of the earlier registers, in their given order. By default there are none. Those that
// are `surrendered` have left `holdings`, and only their names still count.
pub data Standing { holdings: List<Filing> = [], surrendered: List<Filing> = [] }

// Why the holdings with these `names` can't be used, in words for the auditor.
pub data BadHoldings { names: List<Text>, reason: Text }

// Splits a register by the names of the licences that have `ended`, which all have to be in it.
pub fn Standing.of(register: [Filing], ended: Set<Text>) -> Standing {
  claim succeeds == every name in ended {
    any holding in register { holding.name == name }
  }

  claim if succeeds {
    result.holdings == register.filter(holding => not ended.has(holding.name))
      and result.surrendered == register.filter(holding => ended.has(holding.name))
  }

  names = names_of(register)
  for name in ended {
    if not names.has(name) {
      fail BadHoldings { names: [name], reason: "{json.quote(name)} isn't in the register" }
    }
  }

  Standing {
    holdings: register.filter(holding => not ended.has(holding.name)),
    surrendered: register.filter(holding => ended.has(holding.name)),
  }
}

pub spec fn Standing.lists(self, name: Text) -> Bool {
  any holding in @holdings + @surrendered { holding.name == name }
}

// Every name in the register, none of which a filing may have.
pub fn Standing.names(self) -> Set<Text> {
  claim every name: Text { result.has(name) == @lists(name) }

  names_of(@holdings).union(names_of(@surrendered))
}

fn names_of(holdings: [Filing]) -> Set<Text> { Set.of(holdings.map(holding => copy holding.name)) }

// Refuses holdings that this audit's table of bands wouldn't allow, unless they're surrendered.
pub fn Standing.check(self, bands: Bands) {
  claim succeeds == (are_in_table(@holdings, bands) and has_no_clash(@holdings, bands))

  proof channels_are_separate(@holdings, bands)
  by_channel = @holdings.group_by(holding => copy holding.channel)
  for channel, rivals in by_channel {
    invariant every other: Channel {
      _rest.has(other)
        or not by_channel.has(other)
        or (bands.distances.has(other.band)
          and are_apart(holdings_on(@holdings, other), distance_for(bands, other)))
    }

    prove identical(rivals, holdings_on(@holdings, channel))
    distance = bands.distances.get(channel.band) else {
      (name, band) = (json.quote(rivals[0].name), json.quote(channel.band))
      reason = "{name}: the band {band} isn't in the table of bands"
      fail BadHoldings { names: [rivals[0].name], reason }
    }

    if find_clash(rivals, distance) is some((a, b)) {
      fail BadHoldings {
        names: [a, b],
        reason: "{json.quote(a)} and {json.quote(b)} are too close",
      }
    }
  }
}

// Returns the names of two holdings that are too close. Comparing every pair would take over a
// minute on a busy channel, so it goes from west to east, and only looks as far as each can reach.
fn find_clash(rivals: [Filing], distance: Metres) -> (Text, Text)? {
  claim (result is none) == are_apart(rivals, distance)

  swept = rivals.sorted_by(holding => holding.area.west_edge())

  // Sorting changes no pair.
  proof permutation_all_pairs(rivals, swept, (a, b) => not too_close(a, b, distance))
  for place, holding in swept {
    invariant every done in 0..place {
      every later in done + 1..swept.size { not too_close(swept[done], swept[later], distance) }
    }

    reach = holding.area.east_edge() + distance
    for later in place + 1..swept.size {
      invariant every done in place + 1..later { not too_close(holding, swept[done], distance) }

      other = swept[later]
      if other.area.west_edge() > reach { break }
      if holding.is_too_close_to(other, distance) { return (holding.name, other.name) }
    }
  }

  none
}
