import ../generator/apartment { Apartment }
import ./floor { Area, Ground, Square }
import ./robot { Heading }

test "the robot goes where the forecast says, whichever the player chooses" {
  var run = Apartment(each(1..=12)).start_run()
  is_covered = each(true, false)
  while run.ending() is none {
    forecast = Forecast(run.floor, run.robot)
    way = forecast.ahead + (if is_covered { forecast.if_covered } else { forecast.if_open })
    expect not way.is_empty()
    for point in way {
      if run.tick(is_covered) is not none { expect run.robot.at == point }
    }
  }
}

fn forecast_from(x: Int, band: Ground) -> Forecast {
  var floor = Floor()
  floor.lay(Area(1, 1, 40, 30), :bare)
  floor.lay(Area(6, 1, 3, 30), band)
  Forecast(floor, Robot(Square { x, y: 3 }, Heading { is_rightward: true, is_downward: true }))
}

test "the covered way ends at the top of the stairs" {
  forecast = forecast_from(3, :stairs)
  expect forecast.ahead.size == 2500 / 46 and forecast.if_covered.size == 1
}

test "on a rug, the only way on is the covered one" {
  forecast = forecast_from(7, :rug)
  expect forecast.ahead.is_empty() and forecast.if_open.is_empty()
  expect forecast.if_covered.size == steps_past_edge
}

// The robot sits frozen on a rug until this tick, and then dashes for the dock on its last second.
fn last_dash(setting_off: Int) -> Run {
  var run = Apartment(1).start_run(:deep)
  while run.ticks < 8721 {
    _ = run.tick(600 <= run.ticks < 1890 or run.ticks >= setting_off)
  }

  run
}

test "near the end of the battery, the range allows for a dash, and for a docking that's in time" {
  (in_time, late) = (last_dash(5542), last_dash(5544))
  expect in_time.battery == 50 and late.battery == 50
  forecast = Forecast(late.floor, late.robot)
  expect forecast.range(late, true, true) == 100 and forecast.range(late, false, false) == 50
  saved = Forecast(in_time.floor, in_time.robot)
  expect saved.range(in_time, true, true) == (saved.ahead + saved.if_covered).size > 100
}
