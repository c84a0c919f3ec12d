import ./samples { filing_at }

// Enters the filings, and lists each one with the holdings that it lost to.
fn outcome(arrivals: [Filing]) -> Text {
  var contest = Contest.new(distance: 10)
  for filing in arrivals { _ = contest.enter(filing) }
  contest.decisions()
    .map(decision => {
      if decision.is_admitted() { return copy decision.filing.name }
      "{decision.filing.name}<{decision.clashes.join(",")}"
    })
    .join(" ")
}

test "an earlier filing evicts a later one that arrived first" {
  var contest = Contest.new(distance: 10)
  expect contest.enter(filing_at("late", 0, day: 2))
  expect contest.enter(filing_at("early", 30, day: 1))
  expect not contest.enter(filing_at("last", 60, day: 3))
  expect contest.is_admitted == [true, false, false]
}

test "an eviction frees the filing that it blocked, which evicts another" {
  chain = [
    filing_at("b", 30, day: 2),
    filing_at("c", 60, day: 3),
    filing_at("d", 90, day: 4),
    filing_at("a", 0, day: 1),
  ]
  expect outcome(chain[..3]) == "b c<b d"
  expect outcome(chain) == "a b<a c d<c"
}

test "a filing stays rejected while another holding blocks it" {
  arrivals = [
    filing_at("b", 30, day: 2),
    filing_at("c", 90, day: 3),
    filing_at("d", 60, day: 4),
    filing_at("a", 0, day: 1),
  ]
  expect outcome(arrivals[..3]) == "b c d<b,c"
  expect outcome(arrivals) == "a b<a c d<c"
}

test "the name settles a tie, whichever arrives first" {
  (a, b) = (filing_at("a", 0, day: 1), filing_at("b", 0, day: 1))
  expect outcome([a, b]) == "a b<a"
  expect outcome([b, a]) == "a b<a"
}

test "a rejection doesn't name a holding that was filed after it" {
  arrivals = [filing_at("c", 60, day: 3), filing_at("b", 30, day: 2), filing_at("a", 0, day: 1)]
  expect outcome(arrivals) == "a b<a c"
}
