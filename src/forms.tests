import ./filings { Channel }
import ./samples { filing_at, form_of, january, sample_bands }
import ./separation { Area, Site }

const form = """
  \{"region": "North", "band": "UHF", "channel": 21, "easting": -3, "northing": 4,
   "radius": 500, "filed": "2027-01-06", "licensee": "Radio Ness"}
  """

fn problem_with(from: Str, to: Str) -> Text {
  _ = parse_filing("f", form.replace(from, to), sample_bands) catch e { return e.reason }
  "none"
}

test "any site, radius, channel and date is read exactly" (area: Area, number: ChannelNumber) {
  filed = each(time.Date.of(1, 1, 1), time.Date.of(2028, 2, 29), time.Date.of(9999, 12, 31))
    else panic("a real date")
  filing = Filing {
    ..filing_at("f", 0, day: 1),
    channel: Channel { band: "UHF", number },
    area,
    filed,
  }

  expect parse_filing("f", form_of(filing), sample_bands) == filing
}

test "a filing needs all seven fields" {
  field = each("region", "band", "channel", "easting", "northing", "radius", "filed")
  expect problem_with(field, "other") == "\"{field}\": is needed"
}

test "a filing's fields are read, and any others are skipped" {
  expect parse_filing("f", form, sample_bands) == Filing {
    name: "f",
    name_bytes: ['f'],
    region: "North",
    channel: Channel { band: "UHF", number: 21 },
    area: Area { site: Site { easting: -3, northing: 4 }, radius: 500 },
    filed: january(6),
  }
}

test "a filing is refused with the field at fault" {
  expect problem_with("500", "-1") == `"radius": must be at least 0`
  expect problem_with("500", "0.5") == `"radius": must be a whole number`
  expect problem_with("500", "99999999999999999999") == `"radius": is out of range`
  expect problem_with("radius", "range") == `"radius": is needed`
  expect problem_with(`"licensee": "Radio Ness"`, `"radius": 1`) == `"radius": appears twice`
  expect problem_with("21", "-1") == `"channel": must be at least 0`
  expect problem_with("UHF", "uhf") == `the band "uhf" isn't in the table of bands`
  expect problem_with("01-06", "02-30") == `"filed": must be a date, such as 2026-01-02`
  expect problem_with("North", each("", "North ", "\u{a0}North"))
    == `"region": can't be blank, or start or end with a space`
  expect problem_with("}", "") == "must be JSON, but ends too soon"
}

test "a region is read as it's spelled, or refused" {
  expect problem_with("North", each(`North\ud800`, `North\udc00`)).contains("surrogate")

  filing = parse_filing("f", form.replace("North", `M\u00f4n \ud83d\udcfb`), sample_bands)
  expect filing.region == "Môn 📻"
}

test "a flaw in a field that's skipped doesn't matter, and nor does a point after a number" {
  expect problem_with("Ness", `\ud83d`) == "none"
  expect problem_with("}", `, "licensee": null}`) == "none"
  expect problem_with("500", "500.0") == "none"
}

test "a damaged filing is read or refused, and never panics" (position: u16, new_byte: u8?) {
  var contents = copy form.bytes
  at = Int(position) % contents.size
  if new_byte is some(byte) { contents[at] = byte } else { contents.truncate(at) }
  _ = parse_filing("f", contents, sample_bands) catch Invalid(_) { return }
  expect new_byte is not none
}
