// The filings for one channel, and which of them hold it. Filings may arrive in any order, and
// after each one the holdings are those that date order would give.
import ./filings { Filing }

// `filings` is in order of precedence, and `is_admitted` has an item for each. Rejected filings
// are kept, since one gets the channel after all if the holding in its way is evicted.
pub type Contest { pub readonly filings: List<Filing>, pub readonly is_admitted: List<Bool> }

pub fn Contest.new() -> Contest { Contest { filings: [], is_admitted: [] } }

// Returns true if `filing` is admitted for now. An earlier one that arrives later may evict it.
pub fn Contest.enter(edit self, take filing: Filing) -> Bool {
  place = @filings.partition_point(other => other.precedes(filing))
  @filings.insert(place, filing)
  @is_admitted.insert(place, false)
  if is_blocked(@filings, @is_admitted, place) { return false }

  @is_admitted[place] = true
  review_after(@filings, edit @is_admitted, place)
  true
}

// Returns true if an earlier holding is too close to the filing at `place`.
fn is_blocked(filings: [Filing], is_admitted: [Bool], place: Size) -> Bool {
  for earlier in 0..place {
    if is_admitted[earlier] and filings[earlier].is_too_close_to(filings[place]) { return true }
  }

  false
}

// Passes on the effects of admitting `newcomer`. It evicts later holdings, which frees filings that
// they had blocked, which may evict others in turn. A filing only affects those after it, so one
// pass settles them all.
fn review_after(filings: [Filing], edit is_admitted: [Bool], newcomer: Size) {
  var admitted: List<Size> = [newcomer], evicted = List<Size>()
  for place in newcomer + 1..filings.size {
    if is_admitted[place] {
      if is_near_any(filings, admitted, place) {
        is_admitted[place] = false
        evicted.push(place)
      }
    } else if is_near_any(filings, evicted, place) and not is_blocked(filings, is_admitted, place) {
      is_admitted[place] = true
      admitted.push(place)
    }
  }
}

fn is_near_any(filings: [Filing], others: [Size], place: Size) -> Bool {
  others.any(other => filings[other].is_too_close_to(filings[place]))
}

// A filing is admitted if it has no `clashes`. Those are the names of the earlier holdings that
// are too close to it, earliest first.
pub data Decision { filing: Filing, clashes: List<Text> }

pub fn Decision.is_admitted(self) -> Bool { @clashes.is_empty() }

// Returns a decision for each filing, in order of precedence.
pub fn Contest.decisions(self) -> List<Decision> {
  var decisions = List<Decision>()
  for place, filing in @filings {
    decisions.push(Decision { filing, clashes: @clashes_of(place) })
  }

  decisions
}

fn Contest.clashes_of(self, place: Size) -> List<Text> {
  var names = List<Text>()
  if @is_admitted[place] { return names }
  for earlier in 0..place {
    if @is_admitted[earlier] and @filings[earlier].is_too_close_to(@filings[place]) {
      names.push(@filings[earlier].name)
    }
  }

  names
}
