// The fence, the lawn, the things that stand on it, and the neighbor's gaze across it.
import ../rules/yard { Gap, Prop, Spot, Yard, prop_width }
import ./brush { Brush }
import ./layout { Layout, fence_top, ground, lawn_top, prop_row, scatter }

pub fn draw_fence(brush: Brush, layout: Layout) {
  half_gap = min(layout.x(4), 26.0)
  var left = 0.0
  for gap in Gap.all {
    draw_panel(brush, left, layout.x(gap.x) - half_gap)
    left = layout.x(gap.x) + half_gap
  }

  draw_panel(brush, left, layout.width)
}

fn draw_panel(brush: Brush, left: F64, right: F64) {
  count = ((right - left) / 28.0).round().to_int_clamped(1, 40)
  plank = (right - left) / F64(count)
  brush.box("#8a6540", left, fence_top + 16.0, right - left, lawn_top - fence_top - 15.0)
  for i in 0..count {
    (x, half) = (left + F64(i) * plank + 1.0, plank / 2.0 - 1.0)
    color = if i % 2 == 0 { "#e8c592" } else { "#dfb883" }
    brush.shape(
      color,
      "M{x} {lawn_top + 1.0} V{fence_top + 12.0} l{half} -12 l{half} 12 V{lawn_top + 1.0} z",
    )
  }

  for y in [fence_top + 28.0, lawn_top - 30.0] {
    brush.box("#c99d66", left, y, right - left, 10.0)
    for i in 0..count {
      brush.dot("#8a6540", left + (F64(i) + 0.5) * plank, y + 5.0, 1.3)
    }
  }
}

pub fn draw_lawn(brush: Brush, layout: Layout) {
  brush.band("#5fa04c", "#78b957", lawn_top, ground, layout.width)
  brush.box("#00000018", 0.0, lawn_top, layout.width, 8.0)
  var tufts = ""
  for i in 0..60 {
    (x, y) = (scatter(i, 5) * layout.width, lawn_top + 20.0 + scatter(i, 6) * 170.0)
    tufts.add("M{x} {y} l-3 -5 m6 5 v-8 m3 8 l3 -5")
  }

  brush.line("#3f823a66", 1.6, tufts)
}

// Each hole's strip of lawn is lit from the gap, unless a prop is in the way and shades it.
pub fn draw_gaze(brush: Brush, layout: Layout, yard: Yard, gap: Gap) {
  eye = layout.x(gap.x)
  var lit = "", shaded = ""
  for spot in Spot.all {
    (left, right) = (layout.x(spot.x - prop_width), layout.x(spot.x + prop_width))
    front = "L{right} {ground} H{left} z"
    prop = "M{(eye + left) / 2.0} {prop_row} H{(eye + right) / 2.0}"
    if yard.is_in_sight(gap, spot) {
      lit.add("M{eye} {lawn_top} {front}")
    } else {
      lit.add("{prop} L{eye} {lawn_top} z")
      shaded.add("{prop} {front}")
    }
  }

  brush.shape("#fff08c9c", lit)
  brush.shape("#123f3a70", shaded)
}

// Each prop is drawn 100 units wide, and scaled to the width that it blocks.
pub fn draw_prop(brush: Brush, layout: Layout, prop: Prop) {
  brush.at(layout.x(prop.x), prop_row + 3.0, scale: min(layout.x(prop_width) / 100.0, 1.15), () => {
    brush.oval("#12301f55", 0.0, 0.0, 54.0, 9.0)
    match prop.kind {
      :bush => draw_bush(brush)
      :kennel => draw_kennel(brush)
      :barrow => draw_barrow(brush)
    }
  })
}

fn draw_bush(brush: Brush) {
  clumps = [(0.0, -54.0, 28.0), (-27.0, -25.0, 26.0), (27.0, -25.0, 26.0), (0.0, -22.0, 25.0)]
  for (x, y, radius) in clumps { brush.dot("#27683c", x, y, radius) }
  for (x, y, radius) in clumps { brush.dot("#38854a", x - 3.0, y - 5.0, radius - 7.0) }
  for (x, y) in [(-32.0, -30.0), (-8.0, -62.0), (13.0, -50.0), (-6.0, -24.0), (31.0, -24.0)] {
    brush.dot("#ffa9c0", x, y, 5.0)
    brush.dot("#e8628a", x, y, 2.0)
  }
}

fn draw_kennel(brush: Brush) {
  brush.shape("#d9583f", "M-44 0 V-48 L0 -80 L44 -48 V0 z")
  brush.line("#bd4531", 1.5, "M-43 -14 H43 M-43 -28 H43 M-43 -42 H43 M-32 -56 H32")
  brush.shape("#43231c", "M-18 0 V-26 a18 18 0 0 1 36 0 V0 z")
  brush.line("#fff3df", 9.0, "M-49 -45 L0 -81 L49 -45")
}

fn draw_barrow(brush: Brush) {
  for (x, y) in [(-24.0, -55.0), (22.0, -55.0), (-1.0, -62.0)] {
    brush.oval("#e07b24", x, y, 18.0, 15.0)
    brush.oval("#f5993d", x, y, 8.0, 15.0)
    brush.line("#4c7031", 3.5, "M{x} {y - 14.0} l2 -6")
  }

  brush.line("#7c5432", 5.0, "M-30 -13 L30 -26 L54 -42 M22 -24 L28 0")
  brush.shape("#3f8fa8", "M-48 -52 H44 L28 -18 H-28 z")
  brush.line("#6cb7cc", 5.0, "M-48 -52 H44")
  brush.dot("#3a3330", -30.0, -12.0, 13.0)
  brush.dot("#d8d0c0", -30.0, -12.0, 5.0)
}
