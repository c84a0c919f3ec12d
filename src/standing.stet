// The holdings that an audit starts from.
import json
import ./filings { Bands, Filing }
import ./formats { Invalid }
import ./rules { are_in_table, has_no_clash }

// The rows of an earlier register, in their given order. The default is an empty one.
pub data Standing { holdings: List<Filing> = [] }

pub spec fn Standing.lists(self, name: Text) -> Bool {
  any holding in @holdings { holding.name == name }
}

// Every name in the register, none of which a filing may have.
pub fn Standing.names(self) -> Set<Text> {
  claim every name: Text { result.has(name) == @lists(name) }

  Set.of(@holdings.map(holding => copy holding.name))
}

// Refuses holdings that this audit's table of bands wouldn't allow.
pub fn Standing.check(self, bands: Bands) {
  claim succeeds == (are_in_table(@holdings, bands) and has_no_clash(@holdings, bands))

  for channel, rivals in @holdings.group_by(holding => copy holding.channel) {
    distance = bands.distances.get(channel.band) else {
      (name, band) = (json.quote(rivals[0].name), json.quote(channel.band))
      fail Invalid { reason: "{name}: the band {band} isn't in the table of bands" }
    }

    for place, holding in rivals {
      rival =
        rivals[..place].first_where(other => other.is_too_close_to(holding, distance)) else continue
      fail Invalid {
        reason: "{json.quote(rival.name)} and {json.quote(holding.name)} are too close",
      }
    }
  }
}
