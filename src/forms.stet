// Reads a filing from its form, which is a JSON file.
import json { Json }
import time
import ./filings { Bands, ChannelNumber, Filing, Name }
import ./inputs { Invalid }
import ./separation { Metres }

// Other fields, such as the licensee's name, are no concern of the audit, and are skipped.
data Form is Json {
  region: Name,
  band: Text,
  channel: ChannelNumber,
  easting: Int,
  northing: Int,
  radius: Metres,
  filed: time.Date,
}

// Returns true for a JSON object that has any of a form's fields, whatever else is wrong with it.
pub fn has_filing_field(contents: [u8]) -> Bool {
  lenient = json.Options { allow_duplicates: true, keep_deeper_raw: true }
  document = json.parse_with(contents, lenient) catch _ { return false }
  ["region", "band", "channel", "easting", "northing", "radius", "filed"].any(
    field => document.root().get(field) is not none
  )
}

pub fn parse_filing(name: Str, contents: [u8], bands: Bands) -> Filing {
  claim if succeeds {
    result.name == name and bands.distances.has(result.channel.band)
  }

  form = json.decode_strict<Form>(contents, ignores_unknown_names: true) catch e {
    fail Invalid { reason: "{e}" }
  }

  if not bands.distances.has(form.band) {
    fail Invalid { reason: "the band {json.quote(form.band)} isn't in the table of bands" }
  }

  Form { region, band, channel, easting, northing, radius, filed } = take form
  Filing.new(name, region, band, channel, easting, northing, radius, filed)
}
