import ./samples { filing_at, header }

fn decided(name: Str, region: Str, take clashes: List<Text> = []) -> Decision {
  Decision { filing: Filing { ..filing_at(name, 5, day: 4), region }, clashes }
}

test "each filing is in the register or the rejections, and in its region's tally" {
  decisions = [
    decided("a", "South"),
    decided("b", "North"),
    decided("c", "South", ["a", "b"]),
    decided("d", "East", ["b"]),
  ]
  expect register([], decisions) == """
    {header}
    a,South,UHF,21,5,0,10,2027-01-04
    b,North,UHF,21,5,0,10,2027-01-04

    """
  expect rejections(decisions) == """
    {header},clashes_with
    c,South,UHF,21,5,0,10,2027-01-04,a / b
    d,East,UHF,21,5,0,10,2027-01-04,b

    """
  expect tally(decisions) == """
    region,filings,admitted,rejected
    East,1,0,1
    North,1,1,0
    South,2,1,1

    """
}

test "with no filings, each report is just its header" {
  expect register([], []) == "{header}\n"
  expect rejections([]) == "{header},clashes_with\n"
  expect tally([]) == "region,filings,admitted,rejected\n"
}

test "an applicant's text can't add a row or run as a formula" {
  rows = csv.rows(tally([decided("a", "=1+1"), decided("b", "Isles,1,1,0\nMoors")]), ',')
  expect rows[1..].map(row => copy row[0]) == ["'=1+1", "Isles,1,1,0\nMoors"]
}

test "a negative coordinate stays a number" {
  rows = csv.rows(register([], [Decision { filing: filing_at("a", -5, day: 4), clashes: [] }]), ',')
  expect rows[1] == ["a", "North", "UHF", "21", "-5", "0", "10", "2027-01-04"]
}

test "regions are compared as they're spelled" {
  expect tally([decided("a", "north"), decided("b", "North")])
    == "region,filings,admitted,rejected\nNorth,1,1,0\nnorth,1,1,0\n"
}

test "the summary counts the admitted and the rejected" {
  expect summary([decided("a", "North")]) == "1 filing: 1 admitted, 0 rejected"
  expect summary([
    decided("a", "North"),
    decided("b", "South", ["a"]),
    decided("c", "North", ["a"]),
  ]) == "3 filings: 1 admitted, 2 rejected"
}

test "counts are printed in plain digits" {
  decisions = List.filled(1_000, decided("a", "North"))
  expect summary(decisions) == "1000 filings: 1000 admitted, 0 rejected"
}
