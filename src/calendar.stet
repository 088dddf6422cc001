// Days and hours, as the growers' clocks show them. The planner counts the minutes that really pass
// since midnight, so a change of the clocks can't shorten a turn or a filling time.
import time { Date, TimeOfDay }
import tzdata
import zone { LocalTime }
import ./timetable { Minute }

const spain = tzdata.load("Europe/Madrid") else panic("the tz database has Spain")

pub type Hour = Int where 0 <= it <= 24
pub type Day = Date where 2000 <= it.year <= 2999, "must be in the years 2000 to 2999"

pub fn day_of(moment: Moment) -> Date { spain.to_local(moment).date }

// An hour that the clocks show twice begins the first time, and one that they skip takes no time.
pub fn moment_at_hour(day: Day, hour: Hour) -> Moment {
  if hour == 24 {
    return spain.start_of_day(Date.from_day_number(day.day_number() + 1))
  }

  time = TimeOfDay { hour, minute: 0, second: 0, ms: 0 }
  match spain.to_moment(LocalTime { date: day, time }) {
    :unique(moment) | :ambiguous(moment, _) => moment
    :skipped(before, after) => max(before, after)
  }
}

// How many of the day's minutes are over at a moment, which may be before or after that day.
pub fn minutes_gone(day: Day, moment: Moment) -> Minute {
  (begins, ends) = (moment_at_hour(day, 0), moment_at_hour(day, 24))
  (min(max(moment, begins), ends) - begins).seconds() / 60
}

pub fn minute_at_hour(day: Day, hour: Hour) -> Minute {
  minutes_gone(day, moment_at_hour(day, hour))
}

// As in 2027-03-02T06:00:00+01:00.
pub fn show(moment: Moment) -> Text { spain.format("%FT%T%:z", moment) }
