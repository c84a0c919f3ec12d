// What follows from `is_right` for the new register as a whole, with its standing holdings. The
// rules' numbers are those of NOTES.md. None of this is run.
import ./contest { Decision, in_date_order }
import ./filings { Bands, Filing }
import ./guarantees { admitted_filings, plain_register }
import ./reports
import ./rules { clash, filings_of, has_distinct_names, has_no_clash, is_right }

pub spec fn new_register(standing: [Filing], decisions: [Decision]) -> [Filing] {
  standing + admitted_filings(decisions)
}

// These are the rows that are saved.
pub proof fn new_register_is_saved(standing: [Filing], decisions: [Decision]) {
  claim reports.register_rows(standing, decisions)
    == [reports.filing_columns]
      + new_register(standing, decisions).map(holding => reports.row_for(holding))
}

// Rule 2. No two holdings in the new register clash, whether they're standing or new.
pub proof fn new_register_has_no_clash(standing: [Filing], decisions: [Decision], bands: Bands) {
  require has_no_clash(standing, bands), is_right(decisions, standing, bands)
  claim has_no_clash(new_register(standing, decisions), bands)

  guarantees.whole_register_is_that_of_date_order(decisions, standing, bands)
  plain_register_has_no_clash(standing, filings_of(decisions), bands)
}

proof fn plain_register_has_no_clash(standing: [Filing], filings: [Filing], bands: Bands) {
  require has_no_clash(standing, bands)
  claim has_no_clash(plain_register(standing, filings, bands), bands)

  if filings.size > 0 {
    plain_register_has_no_clash(standing, filings[..filings.size - 1], bands)
  }
}

// Rule 5. Each name in a rejection is that of a holding in the new register that clashes with it.
pub proof fn rejections_name_the_new_register(
  standing: [Filing],
  decisions: [Decision],
  bands: Bands,
  loser: Decision,
) {
  require is_right(decisions, standing, bands), has_distinct_names(decisions), decisions.has(loser)
  claim every name in loser.clashes {
    any holding in new_register(standing, decisions) {
      holding.name == name and clash(holding, loser.filing, bands)
    }
  }

  guarantees.rejections_name_their_holdings(decisions, standing, bands, loser)
}

// Rule 7. A standing holding keeps its place, and no other row has its name.
pub proof fn standing_holding_is_kept_once(standing: [Filing], decisions: [Decision], place: Size) {
  require place < standing.size, standing.all_distinct(holding => holding.name)
  require every decision in decisions { decision.filing.name != standing[place].name }
  claim new_register(standing, decisions)[place] == standing[place]
  claim every row, holding in new_register(standing, decisions) {
    row == place or holding.name != standing[place].name
  }
}

// Rule 8. If the filings of `second` are all dated after those of `first`, then auditing them on
// top of the first register ends as one audit of both would. More quarters follow by repeating it.
pub proof fn quarters_add_up(
  standing: [Filing],
  first: [Decision],
  second: [Decision],
  pooled: [Decision],
  bands: Bands,
) {
  require is_right(first, standing, bands), is_right(second, new_register(standing, first), bands)
  require is_right(pooled, standing, bands), has_distinct_names(pooled)
  require is_permutation(filings_of(pooled), filings_of(first) + filings_of(second))
  require every early in first {
    every late in second { early.filing.filed < late.filing.filed }
  }

  claim new_register(new_register(standing, first), second) == new_register(standing, pooled)

  guarantees.whole_register_is_that_of_date_order(first, standing, bands)
  guarantees.whole_register_is_that_of_date_order(second, new_register(standing, first), bands)
  guarantees.whole_register_is_that_of_date_order(pooled, standing, bands)
  guarantees.only_one_order(filings_of(pooled), filings_of(first) + filings_of(second))
  admitting_in_two_parts(standing, filings_of(first), filings_of(second), bands)
}

proof fn admitting_in_two_parts(
  standing: [Filing],
  first: [Filing],
  second: [Filing],
  bands: Bands,
) {
  claim plain_register(plain_register(standing, first, bands), second, bands)
    == plain_register(standing, first + second, bands)

  if second.size > 0 {
    admitting_in_two_parts(standing, first, second[..second.size - 1], bands)
  }
}
