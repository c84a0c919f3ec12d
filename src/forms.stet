// Reads a filing from its form, which is a JSON file.
import json { Json }
import system
import time
import ./filings { Bands, Channel, ChannelNumber, Filing, Name }
import ./inputs { Invalid }
import ./separation { Area, Metres, Site }

// Other fields, such as the licensee's name, are no concern of the audit, and are skipped.
data Form is Json {
  region: Name,
  band: Text,
  channel: ChannelNumber,
  easting: Int,
  northing: Int,
  radius: Metres,
  filed: time.Date,
}

// Returns true for a JSON object that has any of a form's fields, whatever else is wrong with it.
pub fn has_filing_field(contents: [u8]) -> Bool {
  lenient = json.Options { allow_duplicates: true, keep_deeper_raw: true }
  document = json.parse_with(contents, lenient) catch _ { return false }
  ["region", "band", "channel", "easting", "northing", "radius", "filed"].any(
    field => document.root().get(field) is not none
  )
}

pub fn parse_filing(name: Str, contents: [u8], bands: Bands) -> Filing {
  claim if succeeds {
    result.name == name and bands.distances.has(result.channel.band)
  }

  form = json.decode_strict<Form>(contents, ignores_unknown_names: true) catch e {
    fail Invalid { reason: "{e}" }
  }

  if not bands.distances.has(form.band) {
    fail Invalid { reason: "the band {json.quote(form.band)} isn't in the table of bands" }
  }

  Filing {
    name,
    name_bytes: system.raw_name_bytes(name),
    region: form.region,
    channel: Channel { band: form.band, number: form.channel },
    area: Area {
      site: Site { easting: form.easting, northing: form.northing },
      radius: form.radius,
    },
    filed: form.filed,
  }
}
