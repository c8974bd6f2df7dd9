// A slice through the ground, which shows what's in each hole.
import math { tau }
import ../rules/cards { Card }
import ../rules/hole { depth }
import ../rules/scoring { Run, sets_in }
import ../rules/week { Day }
import ../rules/yard { Spot }
import ./brush { Brush, ink }
import ./layout { Layout, card_pitch, card_y, ground, height, scatter, shaft_bottom }
import ./treasure

pub fn draw(brush: Brush, layout: Layout) {
  brush.band("#93603a", "#4d2f1c", ground, height, layout.width)
  for i in 0..90 {
    (x, y) = (scatter(i, 7) * layout.width, ground + 24.0 + scatter(i, 8) * 275.0)
    size = 1.5 + scatter(i, 9).powi(3) * 8.0
    brush.oval(
      if i % 3 == 0 { "#00000022" } else { "#e8c59230" },
      x,
      y,
      size * 1.4,
      size,
      angle: F64(i),
    )
  }

  brush.shape(
    "#4e9140",
    "M0 {ground} v8 {"q8 12 16 0 ".repeat((layout.width / 16.0).to_int_clamped(0, 400) + 1)} v-8 z",
  )
  for spot in Spot.all {
    brush.at(layout.x(spot.x), 0.0, () => draw_shaft(brush, layout.card_width() / 2.0 + 7.0, spot))
  }
}

fn draw_shaft(brush: Brush, half: F64, spot: Spot) {
  brush.oval("#a87444", 0.0, ground + 2.0, half + 8.0, 14.0)
  brush.oval("#2e1b10", 0.0, ground + 3.0, half, 9.0)
  brush.shape(
    "#2e1b10",
    "M{-half} {ground + 3.0} V{shaft_bottom - 12.0} q0 12 12 12 H{half - 12.0} q12 0 12 -12 V{ground + 3.0} z",
  )
  for level in 0..depth {
    brush.box("#ffffff09", 8.0 - half, card_y(level) - 17.0, 2.0 * half - 16.0, 34.0, radius: 7.0)
  }

  brush.at(-half + 2.0, ground - 3.0, () => draw_flower(brush, spot))
}

// Each hole is named for the flower beside it.
fn draw_flower(brush: Brush, spot: Spot) {
  brush.line("#2f7136", 2.5, "M0 0 V-22 M0 -5 l7 -7")
  match spot {
    :poppy => draw_petals(brush, 4, 6.0, "#e5392d", ink)
    :daisy => draw_petals(brush, 9, 2.2, "#ffffff", "#f5b81e")
    :clover => draw_petals(brush, 3, 5.0, "#23803f", "#a5dd8d")
    :tulip => brush.shape("#f56fa6", "M-8 -37 l5 5 l3 -6 l3 6 l5 -5 v10 a8 8 0 0 1 -16 0 z")
    :iris => draw_petals(brush, 6, 3.0, "#7150d0", "#ffe27a")
  }
}

fn draw_petals(brush: Brush, count: Int, width: F64, color: Str, heart: Str) {
  for i in 0..count {
    brush.at(
      0.0,
      -28.0,
      angle: tau * F64(i) / F64(count),
      () => brush.oval(color, 0.0, -6.0, width, 5.5),
    )
  }

  brush.dot(heart, 0.0, -28.0, 3.0)
}

pub fn draw_pile(brush: Brush, layout: Layout, spot: Spot, pile: [Card], tag_on: fn(Card) -> Day?) {
  (x, width, sets) = (layout.x(spot.x), layout.card_width(), sets_in(pile))
  for set in sets {
    brush.box(
      "#fff0b8",
      x - width / 2.0 - 5.0,
      top_of(set),
      width + 10.0,
      F64(set.size) * card_pitch + 2.0,
      radius: 10.0,
    )
  }

  for level, card in pile {
    brush.at(x, card_y(level), () => treasure.draw_card(brush, card, width, tag_on(card)))
  }

  for set in sets {
    brush.at(x + width / 2.0 - 2.0, top_of(set) + card_pitch, () => {
      brush.dot(ink, 0.0, 0.0, 18.0)
      brush.dot("#ffd84d", 0.0, 0.0, 16.0)
      brush.write(ink, 18.0, 0.0, 1.0, "{set.points()}")
    })
  }
}

fn top_of(set: Run) -> F64 { card_y(set.start + set.size - 1) - 21.0 }
