// Filings, and the text of files, for the tests to share.
import time
import ./filings { Bands, Channel, Filing }
import ./separation { Area, Site }

pub fn january(day: Int) -> time.Date { time.Date.of(2027, 1, day) else panic("a day in January") }

// Two of these clash if their eastings are at most 30 m apart.
pub fn filing_at(name: Str, easting: Int, day: Int) -> Filing {
  Filing {
    name,
    name_bytes: copy name.bytes,
    region: "North",
    channel: Channel { band: "UHF", number: 21 },
    area: Area { site: Site { easting, northing: 0 }, radius: 10 },
    filed: january(day),
  }
}

pub const band_table = "band,coordination_distance\nUHF,10\nLow,2\nHigh,0\n"

pub const sample_bands = Bands { distances: Map.of_pairs([("UHF", 10), ("Low", 2), ("High", 0)]) }

// A register's first line. It's spelled out here so that a slip in the program's own is noticed.
pub const header = "filing,region,band,channel,easting,northing,radius,filed"

// The contents of the filing's file.
pub fn form_of(filing: Filing) -> Text {
  """
    \{"region": "{filing.region}", "band": "{filing.channel.band}",
     "channel": {filing.channel.number}, "radius": {filing.area.radius}, "filed": "{filing.filed}",
     "easting": {filing.area.site.easting}, "northing": {filing.area.site.northing}}
    """
}
