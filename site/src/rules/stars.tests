import ./floor { Area, Floor, Square }
import ./robot { Heading }

test "a fall loses the stars that had been earned" {
  var corridor = Floor()
  corridor.lay(Area(1, 1, 20, 3), :bare)
  corridor.lay(Area(15, 1, 6, 3), :stairs)
  var run = Run(corridor, Square { x: 4, y: 2 }, Heading { is_rightward: true, is_downward: true })
  while run.robot.at.square().x < 14 { _ = run.tick(true) }
  expect so_far(run) == 3
  while run.tick(true) is not none {}
  expect run.ending() == :fell and so_far(run) == 0 and score(run) is none
}
