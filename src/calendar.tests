import ./almanac
import ./samples { date }

fn shown(epoch: Str, day: F64) -> Text? {
  date_of(date(epoch), day).map(it => Unit.day.written(it))
}

test shown {
  "2027-01-01", 9.53   => "10 Jan 2027"
  "2027-01-01", 9.9999 => "10 Jan 2027"
  "2027-01-01", 0.0    => "1 Jan 2027"
  "2027-01-01", -0.2   => "31 Dec 2026"
  "2027-01-01", -1e-20 => "31 Dec 2026"
  "2000-02-28", 1.0    => "29 Feb 2000"
  "1900-02-28", 1.0    => "1 Mar 1900"
  "1582-10-15", -1.0   => "14 Oct 1582"
  "0001-01-01", 0.0    => "1 Jan 1"
  "0001-01-01", -0.001 => none
  "9999-12-31", 0.999  => "31 Dec 9999"
  "9999-12-31", 1.0    => none
  "2027-01-01", 9e18   => none
  "2027-01-01", -1e30  => none
}

type Quarters = Int where -2_900_000 <= it <= 11_000_000

test "any day has the date that counting the years and months gives" (quarters: Quarters) {
  day = F64(quarters) / 4.0
  expect shown("2027-01-01", day) == almanac.date(day)
}
