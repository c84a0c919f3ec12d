import concurrency_check { Timing }
import cores
import random
import ./contest { Decision }
import ./model { admit_one_by_one, clash }
import ./samples { filing_at, sample_bands }

// The holdings in the owner's index, after its latest call.
type Snapshot { holdings: List<Filing> = [], calls: Int = 0 }

fn Snapshot.record(edit self, take holdings: List<Filing>) {
  @holdings = holdings
  @calls += 1
}

fn Snapshot.call_count(self) -> Int { @calls }

fn Snapshot.has_no_clash(self) -> Bool {
  every i in 0..@holdings.size {
    every j in 0..i { not clash(@holdings[i], @holdings[j]) }
  }
}

locked port Latest = Snapshot { record, call_count, has_no_clash }

with Admissions = mailbox.new(), Latest = Snapshot {}

fn record_holdings(index: Index) {
  var holdings = List<Filing>()
  for _, contest in index.contests {
    holdings.extend(contest.standing)
    for place, filing in contest.filings {
      if contest.is_admitted[place] { holdings.push(filing) }
    }
  }

  Latest.record(holdings)
}

// Each filing clashes with its neighbours, so most orders of arrival cause chains of evictions.
fn crowded_filings(seed: Int) -> List<Filing> {
  var rng = random.new(seed)
  var filings = List.filled_by(9, i => filing_at("f{i}", 30 * i, day: 1 + i / 2 + rng.below(2)))
  rng.shuffle(edit filings)
  filings
}

// The holding is in the middle of the crowd, and is dated after all of it.
fn each_standing() -> List<Filing> { each([], [filing_at("granted", 105, day: 31)]) }

test "no holdings clash at any step, and the audit ends as date order would" {
  (filings, standing) = (crowded_filings(each(0..4)), each_standing())
  (_, index) = always(
    () => Latest.has_no_clash(),
    () => simulate(() => {
      with_owner(
        sample_bands,
        standing,
        () => cores.map(filings, filing => submit(filing)),
        watch: record_holdings,
      )
    }),
  )

  expect Latest.call_count() == filings.size
  expect index.decisions() == admit_one_by_one(filings, standing)
}

test "concurrent calls get the answers of some sequential order" {
  (filings, standing) = (crowded_filings(each(0..4)), each_standing())
  pace = Timing { gaps: [0s, 0s, 1ms, 5ms] }
  (calls, _) = simulate(() => with_owner(sample_bands, standing, () => {
    tasks.map_index(3, worker => filings[3 * worker..3 * worker + 3].map(filing => {
      concurrency_check.call(filing, pace, sent => submit(sent) catch e { panic("{e}") })
    }))
  }))

  violation = concurrency_check.find_violation(
    List<Filing>(),
    concurrency_check.merge(calls),
    (edit arrived, call) => {
      arrived.push(call.request)
      call.result
        == admit_one_by_one(arrived, standing).has(Decision { filing: call.request, clashes: [] })
    },
  )
  expect violation is none
}

type GaveUp {}

test "the owner stops when its caller fails" {
  expect with_owner(sample_bands, [], () => {
    if submit(filing_at("a", 0, day: 1)) { fail GaveUp {} }
  }) fails GaveUp {}
}
