// Why the decisions that are read off a contest are right for its channel.
part of contest

// There's one decision for each of the contest's filings, and it's admitted just as it is there.
spec fn follows_contest(contest: Contest, decisions: [Decision]) -> Bool {
  decisions.size == contest.filings.size and every place in 0..decisions.size {
    decisions[place].filing == contest.filings[place]
      and decisions[place].is_admitted() == contest.is_admitted[place]
  }
}

spec fn blocks(contest: Contest, earlier: Int, place: Int) -> Bool {
  0 <= earlier < place < contest.filings.size
    and contest.is_admitted[earlier]
    and too_close(contest.filings[earlier], contest.filings[place], contest.distance)
}

// The names of the standing holdings, and of those among the first `count` filings, that block the
// one at `place`.
spec fn blocking_names(contest: Contest, place: Int, count: Int) -> [Text] {
  filing = contest.filings.get(place) else return []
  if count <= 0 {
    return names_too_close(contest.standing, filing, contest.distance)
  }

  names = blocking_names(contest, place, count - 1)
  if blocks(contest, count - 1, place) { names + [contest.filings[count - 1].name] } else { names }
}

proof fn blocking_names_are_in_the_way(
  contest: Contest,
  decisions: [Decision],
  place: Int,
  count: Int,
) {
  require 0 <= count <= place < contest.filings.size == decisions.size
  require follows_contest(contest, decisions)
  claim blocking_names(contest, place, count) == names_in_the_way(
    contest.standing,
    decisions[..count],
    contest.filings[place],
    contest.distance,
  )

  if count > 0 {
    blocking_names_are_in_the_way(contest, decisions, place, count - 1)
  }
}

proof fn decisions_are_right(contest: Contest, decisions: [Decision]) {
  require follows_contest(contest, decisions)
  require every place in 0..decisions.size {
    decisions[place].clashes == blocking_names(contest, place, place)
  }

  claim is_right_for_channel(decisions, contest.standing, contest.distance)

  prove every place in 0..decisions.size {
    decisions[place].clashes == names_in_the_way(
      contest.standing,
      decisions[..place],
      decisions[place].filing,
      contest.distance,
    )
  } by {
    blocking_names_are_in_the_way(contest, decisions, place, place)
  }
}
