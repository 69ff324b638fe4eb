// Picks out the news that the dispatcher has to hear at once.
import ./day { Day }
import ./forecast { Forecast, forecast_for }

// The rider is either stopped at a door, or has trouble ahead that nobody foresaw.
pub data Alert { rider: Size, is_stopped: Bool }

// What has gone wrong between one minute and the next, if anything. A stoppage comes first.
pub fn alert_between(before: Day, after: Day) -> Alert? {
  news = after.reports[before.reports.size..]
  if news.first_where(report => report.news is :stopped(_, _)) is some(report) {
    return Alert { rider: report.rider, is_stopped: true }
  }

  var troubled = List<Size>()
  for rider in 0..after.riders.size {
    if seen(after, rider).has_new_trouble(seen(before, rider)) { troubled.push(rider) }
  }

  // When one rider would be left waiting for another, it's the other's route that needs mending.
  rider = try troubled.min_by(it => seen(after, it).is_left_waiting())
  Alert { rider, is_stopped: false }
}

fn seen(day: Day, rider: Size) -> Forecast { forecast_for(day.riders, rider, day.minute) }
