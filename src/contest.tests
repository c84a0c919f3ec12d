import ./samples { filing_at }

// Enters the filings, and lists each one with the holdings that it lost to.
fn outcome(arrivals: [Filing], standing: [Filing] = []) -> Text {
  var contest = Contest.new(distance: 10, standing: standing)
  for filing in arrivals { _ = contest.enter(filing) }
  contest.decisions()
    .map(decision => {
      if decision.is_admitted() { return copy decision.filing.name }
      "{decision.filing.name}<{decision.clashes.join(",")}"
    })
    .join(" ")
}

test "an earlier filing evicts a later one that arrived first" {
  var contest = Contest.new(distance: 10, standing: [])
  expect contest.enter(filing_at("late", 0, day: 2))
  expect contest.enter(filing_at("early", 30, day: 1))
  expect not contest.enter(filing_at("last", 60, day: 3))
  expect contest.is_admitted == [true, false, false]
}

test "an eviction frees the filing that it blocked, which evicts another" {
  chain = [
    filing_at("b", 30, day: 2),
    filing_at("c", 60, day: 3),
    filing_at("d", 90, day: 4),
    filing_at("a", 0, day: 1),
  ]
  expect outcome(chain[..3]) == "b c<b d"
  expect outcome(chain) == "a b<a c d<c"
}

test "a filing stays rejected while another holding blocks it" {
  arrivals = [
    filing_at("b", 30, day: 2),
    filing_at("c", 90, day: 3),
    filing_at("d", 60, day: 4),
    filing_at("a", 0, day: 1),
  ]
  expect outcome(arrivals[..3]) == "b c d<b,c"
  expect outcome(arrivals) == "a b<a c d<c"
}

test "the name settles a tie, whichever arrives first" {
  (a, b) = (filing_at("a", 0, day: 1), filing_at("b", 0, day: 1))
  expect outcome([a, b]) == "a b<a"
  expect outcome([b, a]) == "a b<a"
}

test "a rejection doesn't name a holding that was filed after it" {
  arrivals = [filing_at("c", 60, day: 3), filing_at("b", 30, day: 2), filing_at("a", 0, day: 1)]
  expect outcome(arrivals) == "a b<a c"
}

test "a standing holding beats an earlier filing, which then blocks nobody" {
  arrivals = [filing_at("a", 30, day: 1), filing_at("b", 60, day: 2)]
  expect outcome(arrivals, standing: [filing_at("s", 0, day: 9)]) == "a<s b"
}

test "an eviction doesn't free a filing that a standing holding blocks" {
  arrivals = [filing_at("b", 30, day: 2), filing_at("c", 60, day: 3), filing_at("a", 0, day: 1)]
  expect outcome(arrivals, standing: [filing_at("s", 90, day: 9)]) == "a b<a c<s"
}

test "a rejection names the standing holdings first, in their given order" {
  standing = [filing_at("t", 0, day: 9), filing_at("s", 31, day: 8)]
  var wide = filing_at("wide", 31, day: 2)
  wide.area.radius = 20
  expect outcome([wide, filing_at("a", 62, day: 1)], standing) == "a wide<t,s,a"
}
