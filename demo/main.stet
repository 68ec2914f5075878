// A tour of the package. It plays a few gestures over a map of two islands, and draws what the
// window shows after each.

import panzoom { Extent, Limits, Point, Rect, Viewport, point }

const sea = Rect { x: 0.0, y: 0.0, width: 4000.0, height: 2000.0 }
const round_island = point(900.0, 700.0)
const square_island = Rect { x: 3000.0, y: 1300.0, width: 500.0, height: 400.0 }

// Each character stands for a cell of pixels.
const columns = 60
const rows = 12
const cell = Extent { width: 10.0, height: 20.0 }

fn main() {
  window = Extent { width: columns * cell.width, height: rows * cell.height }
  var viewport = Viewport(sea, window, Limits { min_scale: 0.05, max_scale: 8.0, rotation: :free })
  draw("The whole map, centered", viewport)

  viewport.pointer_down(1, point(148.0, 84.0))
  viewport.pointer_down(2, point(188.0, 84.0))
  viewport.pointer_move(1, point(250.0, 120.0))
  viewport.pointer_move(2, point(350.0, 120.0))
  viewport.pointer_up(2)
  draw("A pinch on the round island", viewport)

  viewport.pointer_move(1, point(50.0, 120.0))
  viewport.pointer_up(1)
  draw("One finger lifts, and the other drags to the left", viewport)

  // A real viewer calls advance for each frame, and draws while is_flying() is true.
  _ = viewport.fly_to(viewport.view_of(square_island, padding: 20.0, rotation: 0.4), 2s)
  viewport.advance(1s)
  draw("Halfway through a flight", viewport)
  viewport.advance(1s)
  draw("Landed on the square island, at an angle", viewport)

  viewport.zoom_out()
  draw("A step out, to a preset level", viewport)
}

fn draw(title: Str, viewport: Viewport) {
  Console.print("{title} (scale {viewport.view.scale.to_fixed(2)})")
  to_world = viewport.inverse()
  for row in 0..rows {
    var line = ""
    for column in 0..columns {
      pixel = point((F64(column) + 0.5) * cell.width, (F64(row) + 0.5) * cell.height)
      line.add(terrain(to_world.apply(pixel)))
    }

    Console.print("|{line}|")
  }

  Console.print("")
}

fn terrain(at: Point) -> Str {
  if (at - round_island).length() < 350.0 { return "o" }
  if is_inside(at, square_island) { return "#" }
  if is_inside(at, sea) { "." } else { " " }
}

fn is_inside(at: Point, rect: Rect) -> Bool {
  rect.x <= at.x <= rect.x + rect.width and rect.y <= at.y <= rect.y + rect.height
}
