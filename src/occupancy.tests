import random
import ./model { Draft, admit_one_by_one, filings_from, standing_from }
import ./samples { filing_at, sample_bands }

test "only filings for the same band and number clash" {
  first = filing_at("first", 0, day: 1)
  var other_number = filing_at("other number", 0, day: 2)
  other_number.channel.number = 22
  var other_band = filing_at("other band", 0, day: 2)
  other_band.channel.band = "Low"

  var index = Index.new(sample_bands, [])
  expect index.submit(first) and index.submit(other_number) and index.submit(other_band)
  expect not index.submit(filing_at("same channel", 0, day: 2))
}

test "each band's filings are kept apart by its own distance" {
  (band, distance) = each(("UHF", 10), ("Low", 2), ("High", 0))
  extra_gap = each(0, 1)
  var first = filing_at("first", 0, day: 1)
  var second = filing_at("second", 20 + distance + extra_gap, day: 2)
  (first.channel.band, second.channel.band) = (band, band)

  var index = Index.new(sample_bands, [])
  expect index.submit(first)
  expect index.submit(second) == (extra_gap > 0)
}

test "after each arrival, the index is what date order would give" (
  drafts: List<Draft>,
  granted: List<Draft>,
) {
  (filings, standing) = (filings_from(drafts), standing_from(granted))
  var index = Index.new(sample_bands, standing)
  for arrived, filing in filings {
    is_admitted = index.submit(filing)
    expected = admit_one_by_one(filings[..arrived + 1], standing)
    expect index.decisions() == expected
    expect is_admitted == expected.has(Decision { filing, clashes: [] })
  }
}

test "a crowded channel ends the same in any order of arrival" {
  var rng = random.new(each(0..20))
  var filings = List.filled_by(200, i => filing_at("f{i}", rng.below(1_500), 1 + rng.below(31)))
  expected = admit_one_by_one(filings)
  rng.shuffle(edit filings)

  var index = Index.new(sample_bands, [])
  for filing in filings { _ = index.submit(filing) }
  expect index.decisions() == expected
}
