// A timeline's scale, which runs over whole years.
import time { Date }

// These keep one far-off date from squeezing all the others. A bar is cut off at the edge.
const most_years_back = 30
const most_years_ahead = 8

const most_labels = 7

pub data Axis { first_year: Int, years: Int }

// It always takes in the anchor, and as many of the other days as are near enough to that.
pub fn Axis.around(anchor: Date, days: [Date]) -> Axis {
  anchor_year = Int(anchor.year)
  years = days.map(day => Int(day.year))
  first_year = (years.min() else anchor_year).clamp(anchor_year - most_years_back, anchor_year)
  last_year = (years.max() else anchor_year).clamp(anchor_year, anchor_year + most_years_ahead)
  Axis { first_year, years: last_year - first_year + 1 }
}

// How far along the axis a day is, from 0 to 100.
pub fn Axis.percent(self, day: Date) -> F64 {
  within_year = F64(day.day_of_year() - 1) / 366.0 * 100.0 / F64(@years)
  (@year_percent(day.year) + within_year).clamp(0.0, 100.0)
}

pub fn Axis.year_percent(self, year: Int) -> F64 { F64(year - @first_year) * 100.0 / F64(@years) }

pub fn Axis.labels(self) -> List<Int> {
  step = @years.ceil_div(most_labels)
  List.filled_by(@years / step, at => @first_year + at * step)
}
