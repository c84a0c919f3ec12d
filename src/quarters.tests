fn date(text: Str) -> time.Date { time.Date.read(text) else panic("a real date") }

test "a quarter runs from its first day to its last" {
  (name, first, last) = each(
    ("2026-Q1", "2026-01-01", "2026-03-31"),
    ("2026-Q2", "2026-04-01", "2026-06-30"),
    ("2026-Q3", "2026-07-01", "2026-09-30"),
    ("2026-Q4", "2026-10-01", "2026-12-31"),
  )
  quarter = Quarter.read(name) else panic("a real quarter")
  days = date("2025-01-01").through(date("2027-12-31"))
  expect days.filter(day => quarter.has(day)) == date(first).through(date(last))
}

test "a quarter reads back as it's printed" (quarter: Quarter) {
  expect Quarter.read("{quarter}") == quarter
}

test "a quarter needs four digits, and Q1 to Q4" {
  text = each(
    "",
    "2026",
    "Q4",
    "2026-Q",
    "2026-Q0",
    "2026-Q5",
    "2026-Q04",
    "2026-q4",
    "2026Q4",
    "2026-4",
    "26-Q4",
    "02026-Q4",
    "+026-Q4",
    "-026-Q4",
    " 2026-Q4",
    "2026-Q4 ",
    "2026-Q4-Q4",
  )
  expect Quarter.read(text) is none
}
