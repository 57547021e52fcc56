// The canvas, which is fitted to its box and redrawn in every frame.
import browser
import ./game
import ./picture/labels
import ./picture/pills { Tag }
import ./picture/scene { Scene }
import ./picture/scenery { Scenery }
import ./picture/shapes { Pen, middle_of }
import ./rules/floor { columns, rows }

pub view Board() {
  <canvas
    role="img"
    aria-label="The apartment, from above"
    on.mount={await animate(element)}
  ></canvas>
}

// On a tall screen the apartment is turned on its side, so that it can be larger.
data Fit { scale: Int, is_turned: Bool }

// When its GPU restarts, a browser blanks every canvas, the scenery's too, and resets its pen.
var was_wiped = false

fn animate(canvas: HTMLCanvasElement) {
  pen = canvas.get_context("2d") else return
  canvas.on_contextrestored(_ => @was_wiped = true)
  var scene = Scene(game.run), last_frame = await Window.next_frame()
  loop {
    (fit, number) = (measure(canvas), game.number)
    @was_wiped = false
    resize(canvas, pen, fit)
    scenery = Scenery(game.apartment, game.run, fit.scale)
    while measure(canvas) == fit and game.number == number and not @was_wiped {
      draw(pen, scene, scenery)
      now = await Window.next_frame()
      scene.follow(game.run, (now - last_frame) / 1000.0)
      last_frame = now
    }
  }
}

fn draw(pen: Pen, scene: Scene, scenery: Scenery) {
  scene.draw_apartment(pen, scenery, game.run, game.is_covered)

  // The robot may bounce back this way, and has to stay in sight.
  if game.phase != :over and labels.gain(game.run) is some(gain) { labels.draw(pen, [gain], none) }
  square = game.run.robot.at.square()
  fallen = game.apartment.stairwells.first_where(stairwell => stairwell.has(square)).map(middle_of)
  match fallen {
    some(foot) => scene.draw_tumble(pen, game.run, foot)
    none => scene.draw_robot(pen, game.run, game.is_covered, game.part_of_tick)
  }

  var tags = List<Tag>()
  if game.phase == :ready and game.mode == :deep { tags.push(labels.dock(game.apartment)) }
  if game.phase == :ready { tags += labels.warnings(game.apartment) }
  if game.phase == :ready and game.number == 1 {
    tags.push(labels.lesson(game.apartment, game.gesture))
  }

  if game.is_frozen { tags.push(labels.cry(game.run.robot.at, game.gesture)) }
  if scene.has_settled() {
    tags += labels.room_shares(game.apartment.rooms, game.run.cleaning)
  }

  labels.draw(pen, tags, fallen)
}

// A square is a whole number of pixels across, which leaves no seams between squares.
fn measure(canvas: HTMLCanvasElement) -> Fit {
  (width, height) = (canvas.client_width, canvas.client_height)
  pixels = F64(max(width, height)) * window.device_pixel_ratio
  Fit { scale: (pixels / F64(columns)).ceil().to_int_clamped(4, 48), is_turned: height > width }
}

fn resize(canvas: HTMLCanvasElement, pen: Pen, fit: Fit) {
  Fit { scale, is_turned } = fit
  canvas.width = scale * (if is_turned { rows } else { columns })
  canvas.height = scale * (if is_turned { columns } else { rows })
  if is_turned {
    pen.transform(0, scale, -scale, 0, rows * scale, 0)
  } else {
    pen.scale(scale, scale)
  }
}
