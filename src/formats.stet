// Reads the auditor's table of bands, and the filings.
import csv
import json { Json }
import system
import time
import unicode
import ./filings { Bands, Channel, ChannelNumber, Filing }
import ./separation { Area, Metres, Site }

// The spec has no limit, but files are read whole. A filing's own fields take about 130 bytes, so
// this leaves room for attachments.
pub const max_file_mib = 64
pub const max_file_bytes = max_file_mib * 1024 * 1024

// Why a file can't be used, in words for the auditor.
pub data Invalid { reason: Text }

// A stray space would otherwise split a region's tally in two.
pub type Name = Text
  where not it.is_empty() and unicode.trim(it) == it, "can't be blank, or start or end with a space"

data BandRow { band: Name, coordination_distance: Metres }
BandRow is csv.Csv

pub fn parse_bands(text: Str) -> Bands {
  rows = csv.decode<BandRow>(text, ',', csv.RecordOptions { trim_cells: true }) catch e {
    fail Invalid { reason: "{e}" }
  }

  check_for_split_distances(text) catch csv.ParseError(e) { fail Invalid { reason: "{e}" } }
  var distances = Map<Text, Metres>()
  for row in rows {
    if distances.has(row.band) {
      fail Invalid { reason: "the band {json.quote(row.band)} is listed twice" }
    }

    distances[row.band] = row.coordination_distance
  }

  Bands { distances }
}

// With a spare column after the distance, the row FM,20,000 would decode as 20 metres. `text` has
// been decoded, so it has both columns.
fn check_for_split_distances(text: Str) {
  var reader = csv.named_reader(text, ',')
  band = reader.names.find_where(name => name.trim() == "band") else panic("it was decoded")
  distance = reader.names.find_where(name => name.trim() == "coordination_distance")
    else panic("it was decoded")
  next = distance + 1
  if next == band or next == reader.names.size { return }

  while reader.next() {
    if could_be_one_number(reader.row[distance], reader.row[next].trim()) {
      subject = "the distance of the band {json.quote(reader.row[band].trim())}"
      fail Invalid {
        reason: "{subject} seems to have a thousands separator, on line {reader.line}",
      }
    }
  }
}

fn could_be_one_number(first: Str, second: Str) -> Bool {
  first.bytes.count(byte => byte.is_digit()) <= 3
    and second.size == 3
    and second.bytes.all(byte => byte.is_digit())
}

// Other fields, such as the licensee's name, are no concern of the audit, and are skipped.
data Form is Json {
  region: Name,
  band: Text,
  channel: ChannelNumber,
  easting: Int,
  northing: Int,
  radius: Metres,
  filed: time.Date,
}

// Returns true for a JSON object that has any of a form's fields, whatever else is wrong with it.
pub fn has_filing_field(contents: [u8]) -> Bool {
  lenient = json.Options { allow_duplicates: true, keep_deeper_raw: true }
  document = json.parse_with(contents, lenient) catch _ { return false }
  ["region", "band", "channel", "easting", "northing", "radius", "filed"].any(
    field => document.root().get(field) is not none
  )
}

pub fn parse_filing(name: Str, contents: [u8], bands: Bands) -> Filing {
  claim if succeeds {
    result.name == name and bands.distances.has(result.channel.band)
  }

  form = json.decode_strict<Form>(contents, ignores_unknown_names: true) catch e {
    fail Invalid { reason: "{e}" }
  }

  if not bands.distances.has(form.band) {
    fail Invalid { reason: "the band {json.quote(form.band)} isn't in the table of bands" }
  }

  Filing {
    name,
    name_bytes: system.raw_name_bytes(name),
    region: form.region,
    channel: Channel { band: form.band, number: form.channel },
    area: Area {
      site: Site { easting: form.easting, northing: form.northing },
      radius: form.radius,
    },
    filed: form.filed,
  }
}
