// The three reports, as CSV.
import csv
import ./contest { Decision }
import ./filings { Filing }

pub fn register(decisions: [Decision]) -> Text {
  var out = new_sheet(filing_columns)
  for decision in decisions {
    if decision.is_admitted() { out.write_row(cells_of(decision.filing)) }
  }

  out.take_text()
}

pub fn rejections(decisions: [Decision]) -> Text {
  var out = new_sheet(filing_columns + ["clashes_with"])
  for decision in decisions {
    if decision.is_admitted() { continue }

    // A slash is the one separator that a file's name can't contain.
    out.write_row(cells_of(decision.filing) + [decision.clashes.join(" / ")])
  }

  out.take_text()
}

pub fn tally(decisions: [Decision]) -> Text {
  var out = new_sheet(["region", "filings", "admitted", "rejected"])
  by_region = decisions.group_by(decision => copy decision.filing.region)
  for region in by_region.keys().sorted() {
    total = by_region[region].size
    admitted = by_region[region].count(decision => decision.is_admitted())
    out.write_row([region, "{total}", "{admitted}", "{total - admitted}"])
  }

  out.take_text()
}

const filing_columns: List<Text> = [
  "filing", "region", "band", "channel", "easting", "northing", "radius", "filed",
]

fn cells_of(filing: Filing) -> List<Text> {
  [
    filing.name,
    filing.region,
    filing.channel.band,
    "{filing.channel.number}",
    "{filing.area.site.easting}",
    "{filing.area.site.northing}",
    "{filing.area.radius}",
    "{filing.filed}",
  ]
}

// Applicants choose some of the text, so none of it may run as a spreadsheet's formula.
fn new_sheet(columns: [Text]) -> csv.Writer {
  var out = csv.Writer.for_people(',', line_ending: :lf)
  out.write_row(columns)
  out
}
