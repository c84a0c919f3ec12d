import ./model { Draft, admit_one_by_one, filings_from }
import ./samples { filing_at, sample_bands }

fn problem_with(standing: Standing) -> Text {
  standing.check(sample_bands) catch e { return e.reason }
  "none"
}

test "two holdings that are too close are both named" {
  (a, b) = (filing_at("a", 0, day: 1), filing_at("b", 500, day: 1))
  expect problem_with(Standing { holdings: [a, b, filing_at("c", 31, day: 1)] }) == "none"
  expect problem_with(Standing { holdings: [a, b, filing_at("c", 30, day: 1)] })
    == `"a" and "c" are too close`
}

test "a wide holding clashes with one that's far to its east or west" {
  var wide = filing_at("wide", each(-1_000, 1_000), day: 1)
  wide.area.radius = 980
  var between = filing_at("between", wide.area.site.easting / 2, day: 1)
  between.area.site.northing = 5_000
  problem = problem_with(Standing { holdings: [filing_at("small", 0, day: 1), between, wide] })
  expect problem.contains(`"wide"`) and problem.contains(`"small"`)
}

test "a holding whose band isn't in the table is named" {
  var holding = filing_at("a", 0, day: 1)
  holding.channel.band = "LW"
  expect problem_with(Standing { holdings: [holding] })
    == `"a": the band "LW" isn't in the table of bands`
}

test "holdings are accepted exactly if an audit would admit them all" (drafts: List<Draft>) {
  holdings = filings_from(drafts)
  expect (problem_with(Standing { holdings }) == "none")
    == admit_one_by_one(holdings).all(decision => decision.clashes.is_empty())
}
