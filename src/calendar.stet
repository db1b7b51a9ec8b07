// Dates for the days. They only ever label a film, which is made without knowing of them.
import time { Date }
import ./instants { Tick, Timing, last_tick }
import ./scene { Scene }

// The date at whose start day 0 is.
pub type Epoch = Date where it.year >= 1, "must be in the years 1 to 9999"

pub type Day = F64 where -1e30 <= it <= 1e30

// The first day, as the user gives it.
pub type Start = day(Day) | date(Date)

pub Start is Shown {
  fn text(self) -> Text {
    match self {
      :day(day) => "{day}"
      :date(date) => "{date}"
    }
  }
}

pub Start is FromText {
  misfit = "must be a day from -1e30 to 1e30, or a real date such as 2027-01-31"

  fn read(text: Str) -> Start? {
    if Date.parse(text) is some(date) and date.year >= 1 { return :date(date) }
    :day(try Day.of(try text.to_float()))
  }
}

pub type DateError = no_epoch | outside_the_years

pub DateError is Shown {
  fn text(self) -> Text {
    match self {
      :no_epoch => "a date in --from needs --epoch, to say which date day 0 is"
      :outside_the_years =>
        "with --epoch, the days must be in the years 1 to 9999. Check --from and any --days"
    }
  }
}

// Returns the day at which a date starts.
pub fn day_of(epoch: Date, date: Date) -> F64 { F64(time.days_between(epoch, date)) }

pub fn Start.on(self, epoch: Date?) -> F64 {
  match self {
    :day(day) => day
    :date(date) => day_of(epoch else fail DateError.no_epoch, date)
  }
}

// Returns none outside the years 1 to 9999.
fn date_of(epoch: Date, day: F64) -> Date? {
  date = try epoch.plus_days(try day.floor().to_int())
  if date.year >= 1 { date } else { none }
}

// Refuses a scene unless each of its instants has a date.
pub fn check(epoch: Date, scene: Scene) {
  if date_of(epoch, scene.day(0)) is none or date_of(epoch, scene.day(last_tick)) is none {
    fail DateError.outside_the_years
  }
}

pub fn date_at(epoch: Date, scene: Scene, tick: Tick) -> Date {
  date_of(epoch, scene.day(tick)) else panic("the scene's dates were checked")
}

// Returns the date on which a turn or a pass happens, which may be the one before its tick's.
pub fn date_of_event(epoch: Date, scene: Scene, timing: Timing) -> Date {
  date_at(epoch, scene, if timing.is_before_midnight { timing.tick - 1 } else { timing.tick })
}

pub table Unit | usual_days: F64 {
  day          | 1.0
  month        | 30.44
  year         | 365.25
}

// Numbers the days, the months or the years in order, and returns the one that a date is in.
pub fn Unit.count(self, date: Date) -> Int {
  match self {
    :day => date.day_number()
    :month => 12 * date.year + date.month - 1
    :year => date.year
  }
}

// Returns the first date that has this count.
pub fn Unit.start(self, count: Int) -> Date {
  match self {
    :day => Date.from_day_number(count)
    :month => Date { year: count / 12, month: count % 12 + 1, day: 1 }
    :year => Date { year: count, month: 1, day: 1 }
  }
}

pub fn Unit.written(self, date: Date) -> Text {
  month = time.month_names[date.month - 1].first_bytes(3)
  match self {
    :day => "{date.day} {month} {date.year}"
    :month => "{month} {date.year}"
    :year => "{date.year}"
  }
}
