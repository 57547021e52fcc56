import ../generator/apartment { Apartment }
import ./floor { Area, Ground, Square }
import ./robot { Heading }

test "the robot goes where the forecast says, whichever the player chooses" {
  var run = Apartment(each(1..=12)).start_run()
  is_covered = each(true, false)
  while run.ending() is none {
    forecast = Forecast(run.floor, run.robot)
    way = forecast.ahead + (if is_covered { forecast.if_covered } else { forecast.if_open })
    expect not way.is_empty()
    for point in way {
      if run.tick(is_covered) is not none { expect run.robot.at == point }
    }
  }
}

fn forecast_from(x: Int, band: Ground) -> Forecast {
  var floor = Floor()
  floor.lay(Area(1, 1, 40, 30), :bare)
  floor.lay(Area(6, 1, 3, 30), band)
  Forecast(floor, Robot(Square { x, y: 3 }, Heading { is_rightward: true, is_downward: true }))
}

test "the covered way ends at the top of the stairs" {
  forecast = forecast_from(3, :stairs)
  expect forecast.ahead.size == 2500 / 46 and forecast.if_covered.size == 1
}

test "on a rug, the only way on is the covered one" {
  forecast = forecast_from(7, :rug)
  expect forecast.ahead.is_empty() and forecast.if_open.is_empty()
  expect forecast.if_covered.size == ticks_past_edge
}
