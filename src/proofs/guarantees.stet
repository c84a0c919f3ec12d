// The lemmas and inductions behind the guarantees.
part of guarantees

proof fn clashes_are_earlier_holdings(
  decisions: [Decision],
  standing: [Filing],
  bands: Bands,
  place: Int,
) {
  require is_right(decisions, standing, bands), 0 <= place < decisions.size
  claim every name in decisions[place].clashes {
    names_a_clash(name, standing, decisions[place].filing, bands) or any earlier in 0..place {
      decisions[earlier].filing.name == name
        and is_in_the_way(decisions[earlier], decisions[place].filing, bands)
    }
  }

  claim every holding in standing {
    if clash(holding, decisions[place].filing, bands) { decisions[place].clashes.has(holding.name) }
  }

  claim every earlier in 0..place {
    if is_in_the_way(decisions[earlier], decisions[place].filing, bands) {
      decisions[place].clashes.has(decisions[earlier].filing.name)
    }
  }

  members_of_names(standing, decisions[..place], decisions[place].filing, bands)
}

spec fn is_in_the_way(other: Decision, filing: Filing, bands: Bands) -> Bool {
  other.is_admitted() and clash(other.filing, filing, bands)
}

spec fn names_a_clash(name: Text, holdings: [Filing], filing: Filing, bands: Bands) -> Bool {
  any holding in holdings { holding.name == name and clash(holding, filing, bands) }
}

spec fn names_for(standing: [Filing], earlier: [Decision], filing: Filing, bands: Bands) -> [Text] {
  names_in_the_way(
    holdings_on(standing, filing.channel),
    on_channel(earlier, filing.channel),
    filing,
    distance_for(bands, filing.channel),
  )
}

proof fn members_of_names(standing: [Filing], earlier: [Decision], filing: Filing, bands: Bands) {
  claim every name in names_for(standing, earlier, filing, bands) {
    names_a_clash(name, standing, filing, bands) or any other in earlier {
      other.filing.name == name and is_in_the_way(other, filing, bands)
    }
  }

  claim every holding in standing {
    if clash(holding, filing, bands) {
      names_for(standing, earlier, filing, bands).has(holding.name)
    }
  }

  claim every other in earlier {
    if is_in_the_way(other, filing, bands) {
      names_for(standing, earlier, filing, bands).has(other.filing.name)
    }
  }
}

proof fn registers_agree_so_far(
  decisions: [Decision],
  standing: [Filing],
  bands: Bands,
  count: Int,
) {
  require is_right(decisions, standing, bands), 0 <= count <= decisions.size
  claim standing + admitted_filings(decisions[..count])
    == one_by_one_nationwide(standing, filings_of(decisions[..count]), bands)

  if count > 0 {
    registers_agree_so_far(decisions, standing, bands, count - 1)
    (earlier, last) = (decisions[..count - 1], decisions[count - 1])
    register_grows(standing, earlier, last, bands)
  }
}

proof fn register_grows(standing: [Filing], earlier: [Decision], last: Decision, bands: Bands) {
  require standing + admitted_filings(earlier)
    == one_by_one_nationwide(standing, filings_of(earlier), bands)
  require last.clashes == names_for(standing, earlier, last.filing, bands)
  claim standing + admitted_filings(earlier + [last])
    == one_by_one_nationwide(standing, filings_of(earlier + [last]), bands)

  members_of_names(standing, earlier, last.filing, bands)
  prove last.is_admitted()
    == ((every holding in standing { not clash(holding, last.filing, bands) })
      and every other in earlier { not is_in_the_way(other, last.filing, bands) })
  prove last.is_admitted() == every holding in standing + admitted_filings(earlier) {
    not clash(holding, last.filing, bands)
  }

  prove identical(filings_of(earlier + [last]), filings_of(earlier) + [last.filing])
}

proof fn same_decisions(
  a: [Decision],
  b: [Decision],
  standing: [Filing],
  bands: Bands,
  count: Int,
) {
  require is_right(a, standing, bands), is_right(b, standing, bands), filings_of(a) == filings_of(b)
  require 0 <= count <= a.size
  claim a[..count] == b[..count]

  if count > 0 { same_decisions(a, b, standing, bands, count - 1) }
}

proof fn one_by_one_makes_no_clash(standing: [Filing], filings: [Filing], bands: Bands) {
  require has_no_clash(standing, bands)
  claim has_no_clash(one_by_one_nationwide(standing, filings, bands), bands)

  if filings.size > 0 {
    one_by_one_makes_no_clash(standing, filings[..filings.size - 1], bands)
  }
}

proof fn admitting_in_two_parts(
  standing: [Filing],
  first: [Filing],
  second: [Filing],
  bands: Bands,
) {
  claim one_by_one_nationwide(one_by_one_nationwide(standing, first, bands), second, bands)
    == one_by_one_nationwide(standing, first + second, bands)

  if second.size > 0 {
    admitting_in_two_parts(standing, first, second[..second.size - 1], bands)
  }
}

proof fn only_one_order(a: [Filing], b: [Filing]) {
  require is_permutation(a, b), in_date_order(a), in_date_order(b)
  require every i in 0..a.size {
    every j in 0..i { a[i].name_bytes != a[j].name_bytes }
  }

  claim a == b

  permutation_sorted(a, b, (x, y) => comes_first(x, y))
}

proof fn channels_agree_so_far(contest: Contest, count: Int) {
  require 0 <= count <= contest.filings.size
  claim contest.standing + holdings(contest, count)
    == one_by_one_on_channel(contest.standing, contest.filings[..count], contest.distance)
  claim every place in 0..count {
    if contest.is_admitted[place] { holdings(contest, count).has(contest.filings[place]) }
  }

  claim every holding in holdings(contest, count) {
    any place in 0..count {
      contest.is_admitted[place] and contest.filings[place] == holding
    }
  }

  if count > 0 { channels_agree_so_far(contest, count - 1) }
}

proof fn same_admissions(a: Contest, b: Contest, count: Int) {
  require a.distance == b.distance, a.standing == b.standing
  require a.filings == b.filings, 0 <= count <= a.filings.size
  claim every place in 0..count { a.is_admitted[place] == b.is_admitted[place] }

  if count > 0 { same_admissions(a, b, count - 1) }
}
