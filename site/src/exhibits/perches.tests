import ../rules/evening { Evening }
import ../story/camera { Frame }

// The stage in a window of 1280 by 800, and in one of 390 by 800.
const frames: List<Frame> = [
  Frame { layout: :wide, width: 1280.0, height: 800.0, left: 422.390625 },
  Frame { layout: :tall, width: 390.0, height: 448.0, left: 0.0 },
]

// `flock` is in full colour, and `faded` is behind it.
fn check_flock(plot: Plot, flock: [Perch], faded: [Perch]) {
  width = 2.0 * halo_radius * scale(plot)
  for i, perch in flock {
    (foot, knot) = (perch.foot, perch.knot)
    for other in flock[..i] + faded {
      expect (foot.x - other.foot.x).abs() > width or (foot.y - other.foot.y).abs() > width
    }

    expect plot.frame.left + width / 2.0 < foot.x < plot.frame.width - width / 2.0
    expect highest_foot(plot) <= foot.y <= knot.y
    expect i == 0 or flock[i - 1].foot.y <= foot.y
  }
}

test "on every evening, on a laptop or a phone, no dish that's in full colour covers another" {
  set_time_limit(10m)
  plot = Plot { frame: frames[each(0, 1)] }
  for seed in 1..=9999 {
    dishes = Evening(seed).dishes
    (declared, pots) = (of_declared_cooking(plot, dishes, []), of_pots(plot, dishes))
    (faded, unrecorded) = (of_declared_cooking(plot, dishes, pots), of_unrecorded(plot, dishes))
    expect (declared.size, pots.size, faded.size, unrecorded.size) == (12, 8, 12, 15)
    check_flock(plot, declared, [])
    check_flock(plot, pots, faded)
    check_flock(plot, unrecorded, [])
  }
}

test "a dish that has the sky to itself stays on its last knot" {
  (plot, dishes) = (Plot { frame: frames[each(0, 1)] }, Evening(1446).dishes)
  alone = of_declared_cooking(plot, dishes[..3], [])
  expect alone.map(perch => perch.foot) == [routes.knot(plot, dishes[1].last_stop())]
  expect alone[0].tail().is_empty()
}
