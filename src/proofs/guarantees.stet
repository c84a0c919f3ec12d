// The inductions behind the guarantees about a list of decisions.
part of guarantees

proof fn clashes_are_earlier_holdings(decisions: [Decision], bands: Bands, place: Int) {
  require is_right(decisions, bands), 0 <= place < decisions.size
  claim every name in decisions[place].clashes {
    any earlier in 0..place {
      decisions[earlier].filing.name == name
        and is_in_the_way(decisions[earlier], decisions[place].filing, bands)
    }
  }

  claim every earlier in 0..place {
    if is_in_the_way(decisions[earlier], decisions[place].filing, bands) {
      decisions[place].clashes.has(decisions[earlier].filing.name)
    }
  }

  members_of_names(decisions[..place], decisions[place].filing, bands)
}

spec fn is_in_the_way(other: Decision, filing: Filing, bands: Bands) -> Bool {
  other.is_admitted() and clash(other.filing, filing, bands)
}

spec fn names_for(earlier: [Decision], filing: Filing, bands: Bands) -> [Text] {
  names_in_the_way(on_channel(earlier, filing.channel), filing, distance_for(bands, filing.channel))
}

proof fn members_of_names(earlier: [Decision], filing: Filing, bands: Bands) {
  claim every name in names_for(earlier, filing, bands) {
    any other in earlier {
      other.filing.name == name and is_in_the_way(other, filing, bands)
    }
  }

  claim every other in earlier {
    if is_in_the_way(other, filing, bands) {
      names_for(earlier, filing, bands).has(other.filing.name)
    }
  }
}

proof fn registers_agree_so_far(decisions: [Decision], bands: Bands, count: Int) {
  require is_right(decisions, bands), 0 <= count <= decisions.size
  claim admitted_filings(decisions[..count])
    == plain_register(filings_of(decisions[..count]), bands)

  if count > 0 {
    registers_agree_so_far(decisions, bands, count - 1)
    (earlier, last) = (decisions[..count - 1], decisions[count - 1])
    register_grows(earlier, last, bands)
  }
}

proof fn register_grows(earlier: [Decision], last: Decision, bands: Bands) {
  require admitted_filings(earlier) == plain_register(filings_of(earlier), bands)
  require last.clashes == names_for(earlier, last.filing, bands)
  claim admitted_filings(earlier + [last]) == plain_register(filings_of(earlier + [last]), bands)

  prove last.is_admitted()
    == every other in earlier { not is_in_the_way(other, last.filing, bands) }
  prove last.is_admitted()
    == every holding in admitted_filings(earlier) { not clash(holding, last.filing, bands) }
  prove identical(filings_of(earlier + [last]), filings_of(earlier) + [last.filing])
}

proof fn same_decisions(a: [Decision], b: [Decision], bands: Bands, count: Int) {
  require is_right(a, bands), is_right(b, bands), filings_of(a) == filings_of(b)
  require 0 <= count <= a.size
  claim a[..count] == b[..count]

  if count > 0 { same_decisions(a, b, bands, count - 1) }
}
