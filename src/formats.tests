import ./samples { band_table, filing_at, form_of, january, sample_bands }

const table_text = "band,coordination_distance\nVHF,5\nUHF, 10\n"
const form = """
  \{"region": "North", "band": "UHF", "channel": 21, "easting": -3, "northing": 4,
   "radius": 500, "filed": "2027-01-06", "licensee": "Radio Ness"}
  """

fn problem_with(from: Str, to: Str) -> Text {
  _ = parse_filing("f", form.replace(from, to), parse_bands(table_text)) catch e { return e.reason }
  "none"
}

fn table_problem(text: Str) -> Text {
  _ = parse_bands(text) catch e { return e.reason }
  "none"
}

test "the table gives each band its distance" {
  expect parse_bands(table_text).distances == Map.of_pairs([("VHF", 5), ("UHF", 10)])
}

test "a table's columns go by their names, and a distance may be 0" {
  expect parse_bands(band_table) == sample_bands
  expect parse_bands("coordination_distance,band\n0,7\n").distances == Map.of_pairs([("7", 0)])
}

test "any site, radius, channel and date is read exactly" (area: Area, number: ChannelNumber) {
  filed = each(time.Date.of(1, 1, 1), time.Date.of(2028, 2, 29), time.Date.of(9999, 12, 31))
    else panic("a real date")
  filing = Filing {
    ..filing_at("f", 0, day: 1),
    channel: Channel { band: "UHF", number },
    area,
    filed,
  }

  expect parse_filing("f", form_of(filing), sample_bands) == filing
}

test "a filing needs all seven fields" {
  field = each("region", "band", "channel", "easting", "northing", "radius", "filed")
  expect problem_with(field, "other") == "\"{field}\": is needed"
}

test "a filing's fields are read, and any others are skipped" {
  expect parse_filing("f", form, parse_bands(table_text)) == Filing {
    name: "f",
    name_bytes: ['f'],
    region: "North",
    channel: Channel { band: "UHF", number: 21 },
    area: Area { site: Site { easting: -3, northing: 4 }, radius: 500 },
    filed: january(6),
  }
}

test "a filing is refused with the field at fault" {
  expect problem_with("500", "-1") == `"radius": must be at least 0`
  expect problem_with("500", "0.5") == `"radius": must be a whole number`
  expect problem_with("500", "99999999999999999999") == `"radius": is out of range`
  expect problem_with("radius", "range") == `"radius": is needed`
  expect problem_with(`"licensee": "Radio Ness"`, `"radius": 1`) == `"radius": appears twice`
  expect problem_with("21", "-1") == `"channel": must be at least 0`
  expect problem_with("UHF", "uhf") == `the band "uhf" isn't in the table of bands`
  expect problem_with("01-06", "02-30") == `"filed": must be a date, such as 2026-01-02`
  expect problem_with("North", each("", "North ", "\u{a0}North"))
    == `"region": can't be blank, or start or end with a space`
  expect problem_with("}", "") == "must be JSON, but ends too soon"
}

test "a region is read as it's spelled, or refused" {
  expect problem_with("North", each(`North\ud800`, `North\udc00`)).contains("surrogate")

  filing = parse_filing("f", form.replace("North", `M\u00f4n \ud83d\udcfb`), sample_bands)
  expect filing.region == "Môn 📻"
}

test "a flaw in a field that's skipped doesn't matter, and nor does a point after a number" {
  expect problem_with("Ness", `\ud83d`) == "none"
  expect problem_with("}", `, "licensee": null}`) == "none"
  expect problem_with("500", "500.0") == "none"
}

test "a table of bands has to give each band one distance" {
  header = "band,coordination_distance\n"
  expect table_problem("{header}A,1\nA,2") == `the band "A" is listed twice`
  expect table_problem("{header}A,-1") == "coordination_distance: must be at least 0, on line 2"
  expect table_problem("") == "band: there's no column with this name, on line 1"
}

test "a damaged filing is read or refused, and never panics" (position: u16, new_byte: u8?) {
  var contents = copy form.bytes
  at = Int(position) % contents.size
  if new_byte is some(byte) { contents[at] = byte } else { contents.truncate(at) }
  _ = parse_filing("f", contents, parse_bands(table_text)) catch Invalid(_) { return }
  expect new_byte is not none
}

type SpareColumns = Int where 0 <= it <= 3

// A table of one band, with `cells` from the distance's column on, and the rest of the row blank.
fn table_with(cells: [Str], spare: SpareColumns) -> Text {
  var header: List<Text> = ["coordination_distance"], row = cells.map(cell => "{cell}")
  header.extend([each("note", ""), "source", "year"][..spare].map(name => "{name}"))
  row.grow_to(header.size, "")
  if each(true, false) {
    (header, row) = (["band"] + header, ["FM"] + row)
  } else {
    (header, row) = (header + ["band"], row + ["FM"])
  }

  separator = each(",", " , ")
  "{header.join(separator)}\n{row.join(separator)}\n"
}

test "a distance that's written with commas is read in full or refused" (
  number: u32,
  spare: SpareColumns,
) {
  distance = Int(number) * each(1, 1_000)
  written = each("", "+") + distance.with_commas()
  bands = parse_bands(table_with(written.split(',').list(), spare)) catch Invalid(_) {
    expect distance >= 1_000
    return
  }

  expect bands.distances == Map.of_pairs([("FM", distance)])
}

test "a note beside a distance is ignored, unless it could be the rest of the number" {
  (distance, note) = each(
    ("1000", "000"),
    ("0020", "100"),
    ("20", each("", "00", "2019", "1.5", "-10", "10a", "abc")),
  )
  expect parse_bands(table_with([distance, note, "123"], 2)).distances["FM"] == distance.to_int()
}

test "three digits may come before a distance, or after it as the band's name" {
  expect parse_bands("band,note,coordination_distance\nFM,100,20\n").distances["FM"] == 20
  expect parse_bands("coordination_distance, band, note\n20,700,100\n").distances["700"] == 20
}
