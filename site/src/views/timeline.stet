// Bars on a shared axis. They only picture dates that are written out beside them.
import time { Date }
import ../axis { Axis }
import ../desk

pub view Years(axis: Axis) {
  <div class="years" aria-hidden="true">
    for year in axis.labels() {
      <span style.left="{axis.year_percent(year).round_to(1)}%">{year}</span>
    }
  </div>
}

// The bar is solid while the thing lasts, and hatched for as long as it counts after that.
pub view Track(axis: Axis, from: Date, until: Date?, counts_through: Date? = none) {
  end = until.map(day => axis.percent(day)) else 100.0

  <div class="track" aria-hidden="true">
    <div
      class="bar"
      class.open={until is none}
      style.left="{axis.percent(from).round_to(1)}%"
      style.right="{(100.0 - end).round_to(1)}%"
    ></div>
    if counts_through is some(last) {
      <div
        class="tail"
        style.left="{end.round_to(1)}%"
        style.right="{(100.0 - axis.percent(last)).round_to(1)}%"
      ></div>
    }
    <div class="now" style.left="{axis.percent(desk.days.first).round_to(1)}%"></div>
  </div>
}
