// A calendar quarter, written as 2026-Q4.
import time

type QuarterNumber = Int where 1 <= it <= 4

pub data Quarter { year: time.Year, number: QuarterNumber }

pub Quarter is Shown {
  fn text(self) -> Text { "{@year.zero_pad(4)}-Q{@number}" }
}

pub Quarter is FromText {
  misfit = "must be a quarter, such as 2026-Q4"

  fn read(text: Str) -> Quarter? {
    (year, number) = text.cut_text("-Q")
    if year.size != 4 or number?.size != 1 { return none }
    Quarter {
      year: try time.Year.of(try year.parse_digits(10)),
      number: try QuarterNumber.of(try (try number).parse_digits(10)),
    }
  }
}

pub spec fn is_in_quarter(date: time.Date, quarter: Quarter) -> Bool {
  date.year == quarter.year and match quarter.number {
    1 => date.month is 1..=3
    2 => date.month is 4..=6
    3 => date.month is 7..=9
    else => date.month is 10..=12
  }
}

// An audit that's given no quarter accepts any date.
pub spec fn is_in_scope(date: time.Date, quarter: Quarter?) -> Bool {
  if quarter is some(audited) { is_in_quarter(date, audited) } else { true }
}

pub fn Quarter.has(self, date: time.Date) -> Bool {
  claim result == is_in_quarter(date, self)

  date.year == @year and (date.month + 2) / 3 == @number
}
