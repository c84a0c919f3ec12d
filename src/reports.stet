// The three reports, as CSV.
import csv
import ./contest { Decision }
import ./filings { Filing }
import ./rules { admitted_in, rejected_in }
import ./sheets { Sheet, has_rows }

pub spec fn register_rows(decisions: [Decision]) -> [List<Text>] {
  [filing_columns] + admitted_in(decisions).map(decision => row_for(decision.filing))
}

pub fn register(decisions: [Decision]) -> Text {
  claim has_rows(result, register_rows(decisions)) and csv.is_formula_free(result)

  var sheet = new_sheet(filing_columns)
  for done, decision in decisions {
    invariant sheet.rows == register_rows(decisions[..done])

    if decision.is_admitted() { sheet.add(cells_of(decision.filing)) }
  }

  sheet.into_text()
}

pub spec fn rejection_rows(decisions: [Decision]) -> [List<Text>] {
  [filing_columns + ["clashes_with"]] + rejected_in(decisions)
    .map(decision => row_for(decision.filing) + [decision.clashes.join(" / ")])
}

pub fn rejections(decisions: [Decision]) -> Text {
  claim has_rows(result, rejection_rows(decisions)) and csv.is_formula_free(result)

  var sheet = new_sheet(filing_columns + ["clashes_with"])
  for done, decision in decisions {
    invariant sheet.rows == rejection_rows(decisions[..done])

    if decision.is_admitted() { continue }

    // A slash is the one separator that a file's name can't contain.
    sheet.add(cells_of(decision.filing) + [decision.clashes.join(" / ")])
  }

  sheet.into_text()
}

pub fn tally(decisions: [Decision]) -> Text {
  var sheet = new_sheet(["region", "filings", "admitted", "rejected"])
  by_region = decisions.group_by(decision => copy decision.filing.region)
  for region in by_region.keys().sorted() {
    total = by_region[region].size
    admitted = by_region[region].count(decision => decision.is_admitted())
    sheet.add([region, "{total}", "{admitted}", "{total - admitted}"])
  }

  sheet.into_text()
}

const filing_columns: List<Text> = [
  "filing", "region", "band", "channel", "easting", "northing", "radius", "filed",
]

pub spec fn row_for(filing: Filing) -> List<Text> {
  (channel, site) = (filing.channel, filing.area.site)
  [
    filing.name,
    filing.region,
    channel.band,
    "{channel.number}",
    "{site.easting}",
    "{site.northing}",
    "{filing.area.radius}",
    "{filing.filed}",
  ]
}

fn cells_of(filing: Filing) -> List<Text> {
  claim result == row_for(filing)

  [
    filing.name,
    filing.region,
    filing.channel.band,
    "{filing.channel.number}",
    "{filing.area.site.easting}",
    "{filing.area.site.northing}",
    "{filing.area.radius}",
    "{filing.filed}",
  ]
}

fn new_sheet(columns: List<Text>) -> Sheet {
  var sheet = Sheet.new()
  sheet.add(columns)
  sheet
}
