// The three reports, as CSV, and the lines that sum them up.
import csv
import ./contest { Decision }
import ./filings { Filing }
import ./rules { admitted_in, rejected_in }
import ./sheets { Sheet, has_rows }
import ./standing { Standing }
import ./tallies { RegionCounts }

pub spec fn register_rows(standing: [Filing], decisions: [Decision]) -> [List<Text>] {
  [filing_columns]
    + standing.map(holding => row_for(holding))
    + admitted_in(decisions).map(decision => row_for(decision.filing))
}

pub fn register(standing: [Filing], decisions: [Decision]) -> Text {
  claim has_rows(result, register_rows(standing, decisions)) and csv.is_formula_free(result)

  var sheet = new_sheet(filing_columns)
  for done, holding in standing {
    invariant sheet.rows == register_rows(standing[..done], [])

    sheet.add(cells_of(holding))
  }

  for done, decision in decisions {
    invariant sheet.rows == register_rows(standing, decisions[..done])

    if decision.is_admitted() { sheet.add(cells_of(decision.filing)) }
  }

  sheet.into_text()
}

pub spec fn rejection_rows(decisions: [Decision]) -> [List<Text>] {
  [filing_columns + ["clashes_with"]] + rejected_in(decisions)
    .map(decision => row_for(decision.filing) + [decision.clashes.join(" / ")])
}

pub fn rejections(decisions: [Decision]) -> Text {
  claim has_rows(result, rejection_rows(decisions)) and csv.is_formula_free(result)

  var sheet = new_sheet(filing_columns + ["clashes_with"])
  for done, decision in decisions {
    invariant sheet.rows == rejection_rows(decisions[..done])

    if decision.is_admitted() { continue }

    // A slash is the one separator that a file's name can't contain.
    sheet.add(cells_of(decision.filing) + [decision.clashes.join(" / ")])
  }

  sheet.into_text()
}

pub spec fn tally_rows(lines: [RegionCounts]) -> [List<Text>] {
  [tally_columns] + lines.map(line => tally_row(line))
}

spec fn tally_row(line: RegionCounts) -> List<Text> {
  [line.region, "{line.counts.filings}", "{line.counts.admitted}", "{line.counts.rejected}"]
}

pub fn tally(decisions: [Decision]) -> Text {
  claim has_rows(result, tally_rows(tallies.count_by_region(decisions)))
  claim csv.is_formula_free(result)

  lines = tallies.count_by_region(decisions)
  var sheet = new_sheet(tally_columns)
  for done, line in lines {
    invariant sheet.rows == tally_rows(lines[..done])

    counts = line.counts
    sheet.add([line.region, "{counts.filings}", "{counts.admitted}", "{counts.rejected}"])
  }

  sheet.into_text()
}

// The line that's printed once the reports are saved.
pub fn summary(decisions: [Decision]) -> Text {
  claim result.ends_with(
    ": {admitted_in(decisions).size} admitted, {rejected_in(decisions).size} rejected"
  )
  claim result.starts_with("{decisions.size} filing")

  counts = tallies.count(decisions)
  "{count_of_filings(counts.filings)}: {counts.admitted} admitted, {counts.rejected} rejected"
}

// The second line, for an audit that was given a register.
pub fn register_summary(standing: Standing, decisions: [Decision]) -> Text {
  claim result
    == "register: {(standing.holdings + standing.surrendered).size} before, "
      + "{standing.surrendered.size} surrendered, {admitted_in(decisions).size} added, "
      + "{register_rows(standing.holdings, decisions).size - 1} now"

  (kept, ended) = (standing.holdings.size, standing.surrendered.size)
  added = tallies.count(decisions).admitted
  "register: {kept + ended} before, {ended} surrendered, {added} added, {kept + added} now"
}

// `with_noun` would put commas in the number.
pub fn count_of_filings(count: Size) -> Text {
  if count == 1 { "1 filing" } else { "{count} filings" }
}

const tally_columns: List<Text> = ["region", "filings", "admitted", "rejected"]

pub const filing_columns: List<Text> = [
  "filing", "region", "band", "channel", "easting", "northing", "radius", "filed",
]

pub spec fn row_for(filing: Filing) -> List<Text> {
  (channel, site) = (filing.channel, filing.area.site)
  [
    filing.name,
    filing.region,
    channel.band,
    "{channel.number}",
    "{site.easting}",
    "{site.northing}",
    "{filing.area.radius}",
    "{filing.filed}",
  ]
}

pub fn cells_of(filing: Filing) -> List<Text> {
  claim result == row_for(filing)

  [
    filing.name,
    filing.region,
    filing.channel.band,
    "{filing.channel.number}",
    "{filing.area.site.easting}",
    "{filing.area.site.northing}",
    "{filing.area.radius}",
    "{filing.filed}",
  ]
}

fn new_sheet(columns: List<Text>) -> Sheet {
  var sheet = Sheet.new()
  sheet.add(columns)
  sheet
}
