// Reads the auditor's table of bands.
import csv
import json
import ./filings { Bands, Name }
import ./inputs { Invalid }
import ./separation { Metres }

data BandRow { band: Name, coordination_distance: Metres }
BandRow is csv.Csv

pub fn parse_bands(text: Str) -> Bands {
  rows = csv.decode<BandRow>(text, ',', csv.RecordOptions { trim_cells: true }) catch e {
    fail Invalid { reason: "{e}" }
  }

  check_for_split_distances(text) catch csv.ParseError(e) { fail Invalid { reason: "{e}" } }
  var distances = Map<Text, Metres>()
  for row in rows {
    if distances.has(row.band) {
      fail Invalid { reason: "the band {json.quote(row.band)} is listed twice" }
    }

    distances[row.band] = row.coordination_distance
  }

  Bands { distances }
}

// With a spare column after the distance, the row FM,20,000 would decode as 20 metres. Decoding
// drops that column, so this looks at the cells as they're written.
fn check_for_split_distances(text: Str) {
  var reader = csv.named_reader(text, ',')
  columns = columns_at_risk(reader.names) else return
  while reader.next() {
    if could_be_one_number(reader.row[columns.distance], reader.row[columns.spare].trim()) {
      subject = "the distance of the band {json.quote(reader.row[columns.band].trim())}"
      fail Invalid {
        reason: "{subject} seems to have a thousands separator, on line {reader.line}",
      }
    }
  }
}

data Columns { band: Size, distance: Size, spare: Size }

// Returns none unless the distance is followed by a column that's ignored.
fn columns_at_risk(header: [Text]) -> Columns? {
  names = header.map(name => name.trim())
  (band, distance) = (try names.find("band"), try names.find("coordination_distance"))
  spare = distance + 1
  if spare == band or spare == names.size { none } else { Columns { band, distance, spare } }
}

fn could_be_one_number(first: Str, second: Str) -> Bool {
  first.bytes.count(byte => byte.is_digit()) <= 3
    and second.size == 3
    and second.bytes.all(byte => byte.is_digit())
}
