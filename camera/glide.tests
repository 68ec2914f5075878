import ./geometry { point }

const origin = View { center: point(0.0, 0.0) }

test "a glide slows evenly, and then stays where it stopped" {
  glide = Glide(origin, point(600.0, -800.0), 2000.0)
  moments = [0s, 250ms, 500ms, 1h].map(time => glide.after(time))
  expect moments.map(later => later.pan_so_far().length()) == [0.0, 187.5, 250.0, 250.0]
  expect moments.map(later => later.has_stopped()) == [false, false, true, true]
  expect moments.all(later => later.whole_pan() == point(150.0, -200.0))
}

test "a glide that's resumed has just the way and the time that it had left" {
  elsewhere = View { center: point(5.0, 5.0), scale: 2.0 }
  glide = Glide(origin, point(1000.0, 0.0), 2000.0).after(250ms).resumed(elsewhere)
  expect glide.origin == elsewhere and glide.pan_so_far() == point(0.0, 0.0)
  expect glide.whole_pan() == point(62.5, 0.0)
  expect not glide.after(249ms).has_stopped() and glide.after(250ms).has_stopped()
}
