import ./samples { band_table, sample_bands }

fn table_problem(text: Str) -> Text {
  _ = parse_bands(text) catch e { return e.reason }
  "none"
}

test "the table gives each band its distance" {
  expect parse_bands("band,coordination_distance\nVHF,5\nUHF, 10\n").distances
    == Map.of_pairs([("VHF", 5), ("UHF", 10)])
}

test "a table's columns go by their names, and a distance may be 0" {
  expect parse_bands(band_table) == sample_bands
  expect parse_bands("coordination_distance,band\n0,7\n").distances == Map.of_pairs([("7", 0)])
}

test "a table of bands has to give each band one distance" {
  header = "band,coordination_distance\n"
  expect table_problem("{header}A,1\nA,2") == `the band "A" is listed twice`
  expect table_problem("{header}A,-1") == "coordination_distance: must be at least 0, on line 2"
  expect table_problem("") == "band: there's no column with this name, on line 1"
}

type SpareColumns = Int where 0 <= it <= 3

// A table of one band, with `cells` from the distance's column on, and the rest of the row blank.
fn table_with(cells: [Str], spare: SpareColumns) -> Text {
  var header: List<Text> = ["coordination_distance"], row = cells.map(cell => "{cell}")
  header.extend([each("note", ""), "source", "year"][..spare].map(name => "{name}"))
  row.grow_to(header.size, "")
  if each(true, false) {
    (header, row) = (["band"] + header, ["FM"] + row)
  } else {
    (header, row) = (header + ["band"], row + ["FM"])
  }

  separator = each(",", " , ")
  "{header.join(separator)}\n{row.join(separator)}\n"
}

test "a distance that's written with commas is read in full or refused" (
  number: u32,
  spare: SpareColumns,
) {
  distance = Int(number) * each(1, 1_000)
  written = each("", "+") + distance.with_commas()
  bands = parse_bands(table_with(written.split(',').list(), spare)) catch Invalid(_) {
    expect distance >= 1_000
    return
  }

  expect bands.distances == Map.of_pairs([("FM", distance)])
}

test "a note beside a distance is ignored, unless it could be the rest of the number" {
  (distance, note) = each(
    ("1000", "000"),
    ("0020", "100"),
    ("20", each("", "00", "2019", "1.5", "-10", "10a", "abc")),
  )
  expect parse_bands(table_with([distance, note, "123"], 2)).distances["FM"] == distance.to_int()
}

test "three digits may come before a distance, or after it as the band's name" {
  expect parse_bands("band,note,coordination_distance\nFM,100,20\n").distances["FM"] == 20
  expect parse_bands("coordination_distance, band, note\n20,700,100\n").distances["700"] == 20
}
