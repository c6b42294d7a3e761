// Values that the tests share.
import time { Date }
import ./wear { Schedule }

pub fn new_year(year: Int) -> Date { Date.of(year, 1, 1) else panic("that's a date") }

// The gaps are 8, 4 and 4 years with their leap days, so projections can be done in one's head.
pub const round_schedule = Schedule {
  installed: new_year(2015),
  earlier: new_year(2023),
  latest: new_year(2027),
  shutdown: new_year(2031),
}
