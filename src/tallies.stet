// Counts the decisions, by region and in all.
import ./contest { Decision }
import ./rules { admitted_in, rejected_in }

part proofs/tallies

pub data Counts { filings: Size, admitted: Size, rejected: Size }

// The counts are those of the rows that these decisions have in the register and the rejections.
pub spec fn are_counts_of(counts: Counts, decisions: [Decision]) -> Bool {
  counts.filings == decisions.size
    and counts.admitted == admitted_in(decisions).size
    and counts.rejected == rejected_in(decisions).size
}

pub fn count(decisions: [Decision]) -> Counts {
  claim are_counts_of(result, decisions)
  claim result.filings == result.admitted + result.rejected

  admitted = decisions.count(decision => decision.is_admitted())
  Counts { filings: decisions.size, admitted, rejected: decisions.size - admitted }
}

pub data RegionCounts { region: Text, counts: Counts }

// Each region that has a filing is listed once, in order, with the counts of its own decisions.
pub spec fn is_tally_of(tally: [RegionCounts], decisions: [Decision]) -> Bool {
  tally.strictly_sorted((a, b) => a.region < b.region)
    and (every decision in decisions {
      any line in tally { line.region == decision.filing.region }
    })
    and every line in tally {
      line.counts.filings > 0
        and are_counts_of(
          line.counts,
          decisions.filter(decision => decision.filing.region == line.region),
        )
    }
}

pub fn count_by_region(decisions: [Decision]) -> List<RegionCounts> {
  claim is_tally_of(result, decisions)

  // The regions add up to the whole.
  claim result.sum(line => line.counts.admitted) == admitted_in(decisions).size
  claim result.sum(line => line.counts.rejected) == rejected_in(decisions).size

  by_region = decisions.group_by(decision => copy decision.filing.region)
  var tally = by_region.map((region, group) => RegionCounts { region, counts: count(group) })
  proof groups_add_up(decisions, by_region, tally)
  tally.sort_with((a, b) => a.region < b.region)
  tally
}
