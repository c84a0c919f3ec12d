// The filings for one channel, and which of them hold it. After each one is entered, the holdings
// are those that date order would give, on top of the standing ones.
//
// A real audit enters them in date order, so each goes at the end and nothing is ever evicted.
// SPEC.md lets them arrive in any order, with an earlier filing evicting a later one. So that works
// too, in `admit_and_revisit_later`, and the claims and tests cover every order.
import ./filings { Filing, comes_first, too_close }
import ./rules { is_right_for_channel, names_in_the_way, names_too_close }
import ./separation { Metres }

part proofs/contest

// Rejected filings are kept for their decisions. Out of date order, one may also get the channel
// after all, if the holding in its way is evicted.
pub type Contest {
  pub readonly distance: Metres,        // the band's coordination distance
  pub readonly standing: List<Filing>,  // holdings from earlier audits, which beat every filing
  pub readonly filings: List<Filing>,
  pub readonly is_admitted: List<Bool>,
}
  claim @is_admitted.size == @filings.size
  claim in_date_order(@filings)
  claim every place in 0..@filings.size {
    is_settled(@standing, @filings, @is_admitted, @distance, place)
  }

pub spec fn in_date_order(filings: [Filing]) -> Bool {
  every later in 0..filings.size {
    every earlier in 0..later { not comes_first(filings[later], filings[earlier]) }
  }
}

// A filing is admitted exactly if no standing or earlier holding is too close to it.
pub spec fn is_settled(
  standing: [Filing],
  filings: [Filing],
  is_admitted: [Bool],
  distance: Int,
  place: Int,
) -> Bool {
  0 <= place < filings.size == is_admitted.size
    and is_admitted[place]
      == (is_clear_of(standing, filings[place], distance) and every earlier in 0..place {
        not (is_admitted[earlier] and too_close(filings[earlier], filings[place], distance))
      })
}

pub spec fn is_clear_of(holdings: [Filing], filing: Filing, distance: Int) -> Bool {
  every holding in holdings { not too_close(holding, filing, distance) }
}

pub spec fn is_held_by(contest: Contest, filing: Filing) -> Bool {
  any place in 0..contest.filings.size {
    contest.is_admitted[place] and contest.filings[place] == filing
  }
}

// No holding that's standing, or was filed before `filing`, is too close to it.
pub spec fn has_room_for(contest: Contest, filing: Filing) -> Bool {
  is_clear_of(contest.standing, filing, contest.distance)
    and every place, other in contest.filings {
      if contest.is_admitted[place] and comes_first(other, filing) {
        not too_close(other, filing, contest.distance)
      }
    }
}

pub fn Contest.new(distance: Metres, take standing: List<Filing>) -> Contest {
  Contest { distance, standing, filings: [], is_admitted: [] }
}

// Returns true if `filing` is admitted, which is final unless an earlier one is entered later.
pub fn Contest.enter(edit self, take filing: Filing) -> Bool {
  // No filing is lost or repeated.
  claim is_permutation(@filings, old @filings + [old filing])
  claim @distance == old @distance and @standing == old @standing

  // Only a standing or earlier holding can keep a filing out, and the answer says if it got in.
  claim result == has_room_for(old self, old filing)
  claim result == is_held_by(self, old filing)

  place = @filings.partition_point(other => other.precedes(filing))
  @filings.insert(place, filing)
  @is_admitted.insert(place, false)
  if is_blocked(@standing, @filings, @is_admitted, @distance, place) { return false }

  admit_and_revisit_later(@standing, @filings, edit @is_admitted, @distance, place)
  true
}

// Returns true if a standing or earlier holding is too close to the filing at `place`.
fn is_blocked(
  standing: [Filing],
  filings: [Filing],
  is_admitted: [Bool],
  distance: Metres,
  place: Size,
) -> Bool {
  require place < filings.size == is_admitted.size
  claim result
    == (not is_clear_of(standing, filings[place], distance) or any earlier in 0..place {
      is_admitted[earlier] and too_close(filings[earlier], filings[place], distance)
    })

  if standing.any(holding => holding.is_too_close_to(filings[place], distance)) { return true }
  for earlier in 0..place {
    if is_admitted[earlier] and filings[earlier].is_too_close_to(filings[place], distance) {
      return true
    }
  }

  false
}

// Admits `newcomer`, and decides again the filings that are dated after it. A real audit has none
// yet, so its loop never runs. Otherwise the newcomer evicts later holdings, which frees filings
// that they had blocked, which may evict others in turn. A filing only affects those after it, so
// one pass settles them all.
fn admit_and_revisit_later(
  standing: [Filing],
  filings: [Filing],
  edit is_admitted: [Bool],
  distance: Metres,
  newcomer: Size,
) {
  require newcomer < filings.size == is_admitted.size
  proved require not is_admitted[newcomer] and is_clear_of(standing, filings[newcomer], distance)
  proved require every earlier in 0..newcomer {
    not (is_admitted[earlier] and too_close(filings[earlier], filings[newcomer], distance))
  }

  proved require every place in 0..filings.size {
    place == newcomer or is_settled(standing, filings, is_admitted, distance, place)
  }

  claim is_admitted[newcomer]
  claim every place in 0..filings.size {
    is_settled(standing, filings, is_admitted, distance, place)
  }

  spec before = is_admitted
  is_admitted[newcomer] = true
  var admitted: List<Size> = [newcomer], evicted = List<Size>()
  for place in newcomer + 1..filings.size {
    // Everything before `place` is settled, and each change to it is in one of the two lists.
    invariant every done in 0..place { is_settled(standing, filings, is_admitted, distance, done) }
    invariant every done in admitted { done < place and is_admitted[done] }
    invariant every done in 0..place {
      if is_admitted[done] and not before[done] { admitted.has(done) }
    }

    invariant every done in 0..place {
      if before[done] and not is_admitted[done] { evicted.has(done) }
    }

    if is_admitted[place] {
      if is_near_any(filings, admitted, distance, place) {
        is_admitted[place] = false
        evicted.push(place)
      }
    } else if is_near_any(filings, evicted, distance, place)
        and not is_blocked(standing, filings, is_admitted, distance, place) {
      is_admitted[place] = true
      admitted.push(place)
    }
  }
}

fn is_near_any(filings: [Filing], others: [Size], distance: Metres, place: Size) -> Bool {
  proved require place < filings.size and every other in others { other < filings.size }
  claim result == any other in others { too_close(filings[other], filings[place], distance) }

  others.any(other => filings[other].is_too_close_to(filings[place], distance))
}

// A filing is admitted if it has no `clashes`. Those are the names of the standing and earlier
// holdings that are too close to it, in the register's order.
pub data Decision { filing: Filing, clashes: List<Text> }

pub fn Decision.is_admitted(self) -> Bool { @clashes.is_empty() }

// Returns a decision for each filing, in order of precedence.
pub fn Contest.decisions(self) -> List<Decision> {
  claim result.size == @filings.size
  claim every place in 0..@filings.size {
    result[place].filing == @filings[place] and result[place].is_admitted() == @is_admitted[place]
  }

  // A rejection names only standing or earlier holdings that are too close, and it names them all.
  claim is_right_for_channel(result, @standing, @distance)

  var decisions = List<Decision>()
  for place, filing in @filings {
    decisions.push(Decision { filing, clashes: @clashes_of(place) })
  }

  proof decisions_are_right(self, decisions)
  decisions
}

fn Contest.clashes_of(self, place: Size) -> List<Text> {
  require place < @filings.size
  claim result.is_empty() == @is_admitted[place]
  claim result == blocking_names(self, place, place)

  if @is_admitted[place] { return [] }
  var names = @standing
    .filter(holding => holding.is_too_close_to(@filings[place], @distance))
    .map(holding => copy holding.name)
  prove names == names_too_close(@standing, @filings[place], @distance)
  for earlier in 0..place {
    invariant names.is_empty()
      == (is_clear_of(@standing, @filings[place], @distance)
        and every done in 0..earlier { not blocks(self, done, place) })
    invariant names == blocking_names(self, place, earlier)

    if @is_admitted[earlier] and @filings[earlier].is_too_close_to(@filings[place], @distance) {
      names.push(@filings[earlier].name)
    }
  }

  names
}
