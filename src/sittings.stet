// Which day's meal a request means.
import error
import time { Date }

pub type Meal = breakfast | lunch | dinner

// One meal on one day. Only this module makes one, so that all routes agree on the day.
pub type Sitting {
  pub readonly date: Date,
  pub readonly meal: Meal,
  pub readonly other_day: Date?,  // for which this meal may be collected too, as a breakfast may
}
  claim @other_day is none or @meal == :breakfast

// Turkey keeps this time all year.
const utc_offset = 3h

pub fn local_date(now: Moment) -> Date { time.date(now + utc_offset) }

const dinner_after_midnight = 4h

// A Date has only four digits for its year, so the claims on dates stop in the 84th century.
spec fn is_in_calendar(now: Moment) -> Bool { 0 <= now.seconds() < 200_000_000_000 }

fn Sitting.at(now: Moment, meal: Meal) -> Sitting {
  claim result.meal == meal

  // A day's dinner runs from 04:00 to 04:00 in Turkey, and its other meals from midnight to
  // midnight.
  claim if is_in_calendar(now) {
    hour_of_its_day = now.seconds() / 3600 + 3 - 24 * result.date.day_number()
    if meal == :dinner { 4 <= hour_of_its_day < 28 } else { 0 <= hour_of_its_day < 24 }
  }

  date = local_date(if meal == :dinner { now - dinner_after_midnight } else { now })
  Sitting { date, meal, other_day: if meal == :breakfast { local_date(now + 24h) } else { none } }
}

// How many days a date is after the meal's present day in Turkey.
spec fn days_ahead(now: Moment, meal: Meal, date: Date) -> Int {
  first_hour = if meal == :dinner { 4 } else { 0 }
  date.day_number() - (now.seconds() / 3600 + 3 - first_hour).floor_div(24)
}

spec fn may_be_asked_for(now: Moment, meal: Meal, date: Date) -> Bool {
  days_ahead(now, meal, date) == 0 or (meal == :breakfast and days_ahead(now, meal, date) == 1)
}

// Returns the sitting that a request means. With no date, that's the meal's present day.
pub fn Sitting.asked_for(now: Moment, meal: Meal, date: Date?) -> Sitting {
  claim if succeeds {
    result.meal == meal and (date is none or date == result.date)
  }

  claim if is_in_calendar(now) {
    if date is some(day) {
      succeeds == may_be_asked_for(now, meal, day)
    } else {
      succeeds and days_ahead(now, meal, result.date) == 0
    }
  }

  // It knows of any other day that a request could name at the same moment.
  claim every day: Date {
    if succeeds and is_in_calendar(now) and may_be_asked_for(now, meal, day) {
      day == result.date or day == result.other_day
    }
  }

  present = Sitting.at(now, meal)
  if date is none or date == present.date { return present }
  if date is some(tomorrow) and date == present.other_day {
    return Sitting { date: tomorrow, meal, other_day: present.date }
  }

  fail error.conflict(
    "A meal is for its present day, and only breakfast may be for tomorrow.",
    code: "wrong_date",
  )
}
