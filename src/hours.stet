// The shop's working hours, as its own calendar and clock show them.
import json { Json }
import time { Date, DayNumber, TimeOfDay }

pub type MinuteOfDay = Int where 0 <= it <= 1440

// It includes its start, but not its end.
pub data Period { start: MinuteOfDay, end: MinuteOfDay }

pub Period is Shown {
  fn text(self) -> Text { "{clock_text(@start)}-{clock_text(@end)}" }
}

pub Period is FromText {
  misfit = "must be a period within one day, such as 08:00-17:00"

  fn read(text: Str) -> Period? {
    (start, end) = text.cut('-')
    Period { start: try parse_clock(start), end: try parse_clock(try end) }
  }
}

fn clock_text(minute: MinuteOfDay) -> Text {
  "{(minute / 60).zero_pad(2)}:{(minute % 60).zero_pad(2)}"
}

fn parse_clock(text: Str) -> MinuteOfDay? {
  if text == "24:00" { return 1440 }
  if text.size != 5 { return none }
  clock = try TimeOfDay.parse(text)
  clock.hour * 60 + clock.minute
}

pub type Periods = List<Period>
  where it.size <= 4, "must have at most 4 periods",
    it.all(period => period.start < period.end), "must not have a period that's backward",
    it.all(period => period.end - period.start >= 15), "must not have a period under 15 minutes",
    not overlaps(it), "must not have periods that overlap"

fn overlaps(periods: [Period]) -> Bool {
  any j in 0..periods.size {
    any i in 0..j {
      periods[i].start < periods[j].end and periods[j].start < periods[i].end
    }
  }
}

const weekdays: [Str; 7] = ["mon", "tue", "wed", "thu", "fri", "sat", "sun"]

pub type Weekday = Text where weekdays.has(it), "must be mon, tue, wed, thu, fri, sat or sun"

// Without a period in the week, the shop might never open again.
pub type Week = Map<Weekday, Periods>
  where it.any((_, periods) => not periods.is_empty()), "must have a period"

pub type Dates = Map<Date, Periods> where it.size <= 1000, "must have at most 1,000 dates"

// Each of `dates` replaces its weekday's periods. `zone` is an IANA name. Its type doesn't say so,
// or the store wouldn't open once a newer tz database had dropped that name.
pub data Hours is Json { zone: Text, week: Week, dates: Dates = Map() }

// Returns the periods of a local date, given as days since 1970.
pub fn Hours.periods_on(self, day: Int) -> [Period] {
  // `is_open_at` goes by this too, so only a claim would notice a slip in it.
  claim every date: Date {
    if date.day_number() == day {
      result == (@dates.get(date) else @week.get(weekdays[date.weekday() - 1]) else [])
    }
  }

  if DayNumber.of(day) is some(number) and @dates.get(Date.from_day_number(number)) is some(own) {
    return own
  }

  // 1970 began on a Thursday.
  @week.get(weekdays[(day + 3).floor_mod(7)]) else []
}

// Whether the shop is open when its clocks show `clock`, which counts seconds since they showed the
// start of 1970.
pub spec fn Hours.is_open_at(self, clock: Int) -> Bool {
  any period in @periods_on(clock.floor_div(86_400)) {
    period.start * 60 <= clock.floor_mod(86_400) < period.end * 60
  }
}
