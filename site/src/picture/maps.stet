// The two pictures at the week's end. They show the same slice of the yard, so that they line up.
import ../rules/hole { depth }
import ../rules/neighbor { Hunch, Neighbor, whole_card }
import ../rules/week_end { Comparison }
import ../rules/yard { Spot }
import ./brush { Brush }
import ./dogs { Pose }
import ./frame { beside }
import ./garden
import ./layout { Layout, card_y, ground, scatter, shaft_bottom }
import ./soil

const top = 270.0
const visible_height = 430.0
const crayon = "#5b4bb5"

pub fn draw_truth(brush: Brush, comparison: Comparison, neighbor: Neighbor) {
  layout = Layout { width: brush.start(visible_height) }
  brush.at(0.0, -top, () => {
    garden.draw_lawn(brush, layout)
    soil.draw(brush, layout)
    for spot in Spot.all {
      soil.draw_pile(brush, layout, spot, comparison.holes[Int(spot)].cards, _ => none)
    }

    if comparison.target is some(spot) {
      dogs.draw(
        brush,
        dogs.coat_of(neighbor),
        Pose { ..beside(layout, spot), gait: :digging },
        0.9,
        0.0,
      )
    } else {
      dogs.draw(brush, :white, Pose { x: layout.x(50), y: ground - 24.0 }, 0.9, 0.0)
    }
  })
}

// His map is a crayon drawing. He never saw what went in, so every card is a question mark.
pub fn draw_mental_map(brush: Brush, comparison: Comparison, neighbor: Neighbor) {
  layout = Layout { width: brush.start(visible_height) }
  brush.box("#fffbea", 0.0, 0.0, layout.width, visible_height)
  for row in 1..16 {
    brush.box("#dfe8f3", 0.0, F64(row) * 28.0, layout.width, 1.5)
  }

  brush.at(0.0, -top, () => {
    for spot in Spot.all {
      brush.at(layout.x(spot.x), 0.0, () => {
        draw_crayon_hole(brush, layout)
        draw_hunch(brush, comparison.map.at(spot), layout.card_width() - 6.0, Int(spot))
        if comparison.target == spot {
          brush.line("#e5392d", 8.0, "M-15 {ground - 28.0} l30 30 m0 -30 l-30 30")
        }
      })
    }

    brush.at(
      layout.x(comparison.target?.x else 50),
      top + 46.0,
      scale: 1.15,
      () => dogs.draw_face(brush, neighbor, 0.0),
    )
  })
}

fn draw_crayon_hole(brush: Brush, layout: Layout) {
  (half, edge, drop) = (layout.card_width() / 2.0 + 6.0, layout.x(10), shaft_bottom - ground - 10.0)
  brush.box("#a8744418", -half + 3.0, ground, 2.0 * half - 6.0, drop + 7.0, radius: 10.0)
  brush.line(
    "#a87444",
    3.5,
    "M{-half} {ground} c7 90 -6 190 0 {drop} q0 12 14 11 L{half - 14.0} {shaft_bottom - 1.0} q14 1 14 -12 C{half + 7.0} 560 {half - 5.0} 480 {half} {ground}",
  )
  brush.line(
    "#5fa04c",
    3.5,
    "M{-edge} {ground} H{-half} M{half} {ground} H{edge} m-4 0 l-5 -10 m7 10 l2 -14 m1 14 l7 -9",
  )
}

// A card that he only partly believes in is only partly colored.
fn draw_hunch(brush: Brush, hunch: Hunch, width: F64, salt: Int) {
  for level in 0..min(hunch.quarters.ceil_div(whole_card), depth) {
    belief = F64(min(hunch.quarters - level * whole_card, whole_card)) / F64(whole_card)
    brush.at(0.0, card_y(level), angle: (scatter(level, salt) - 0.5) * 0.1, () => {
      brush.box("#cfc6ff", -width / 2.0, -15.0, width * belief, 30.0)
      brush.line(crayon, 2.5, "M{-width / 2.0} -15 h{width} v30 h{-width} z")
      brush.write(crayon, 22.0, 0.0, 1.0, "?")
    })
  }
}
