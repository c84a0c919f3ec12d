// A slow, plain version of the audit, written from the spec's words, and generated filings for it.
// It calls none of the program's functions.
import ./contest { Decision }
import ./filings { Channel, Filing }
import ./samples { january, sample_bands }
import ./separation { Area, Site }

pub fn clash(a: Filing, b: Filing) -> Bool {
  if a.channel.band != b.channel.band { return false }
  if a.channel.number != b.channel.number { return false }
  east = a.area.site.easting - b.area.site.easting
  north = a.area.site.northing - b.area.site.northing
  reach = a.area.radius + b.area.radius + sample_bands.distances[a.channel.band]
  east * east + north * north <= reach * reach
}

pub fn admit_one_by_one(filings: [Filing], standing: [Filing] = []) -> List<Decision> {
  var register = copy standing, decisions = List<Decision>()
  for filing in filings.sorted_by(each_filing => "{each_filing.filed} {each_filing.name}") {
    clashes = register.filter(holding => clash(holding, filing)).map(holding => copy holding.name)
    if clashes.is_empty() { register.push(filing) }
    decisions.push(Decision { filing, clashes })
  }

  decisions
}

// The world is small, so that ties, exact gaps and chains of evictions are common.
type Coordinate = Int where -6 <= it <= 6
type Radius = Int where 0 <= it <= 2
type Day = Int where 1 <= it <= 5

table SampleChannel | band: Str | number: Size {
  low_21            | "Low"     | 21
  low_22            | "Low"     | 22
  high_21           | "High"    | 21
}

pub data Draft {
  channel: SampleChannel,
  easting: Coordinate,
  northing: Coordinate,
  radius: Radius,
  day: Day,
  is_northern: Bool,
}

// By their bytes, these are in another order than a dictionary's.
const initials: List<Text> = ["a", "B", "é", "Z", "z"]

// The names are all different, and their order isn't that of the list.
pub fn filings_from(drafts: [Draft]) -> List<Filing> {
  List.filled_by(drafts.size, i => {
    draft = drafts[i]
    name = "{initials[i * 7 % initials.size]}-{i}"
    Filing {
      name,
      name_bytes: copy name.bytes,
      region: if draft.is_northern { "North" } else { "South" },
      channel: Channel { band: draft.channel.band, number: draft.channel.number },
      area: Area {
        site: Site { easting: draft.easting, northing: draft.northing },
        radius: draft.radius,
      },
      filed: january(draft.day),
    }
  })
}

// Holdings that don't clash. They aren't in date order, and their dates are among the filings'.
pub fn standing_from(drafts: [Draft]) -> List<Filing> {
  var standing = List<Filing>()
  for filing in filings_from(drafts) {
    if standing.any(holding => clash(holding, filing)) { continue }
    name = "{filing.name} granted"
    standing.push(Filing { ..filing, name, name_bytes: copy name.bytes })
  }

  standing
}
