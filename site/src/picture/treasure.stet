// Socks, bones and balls, by themselves and on cards. Each is drawn around the origin.
import ../rules/cards { Card, Kind }
import ../rules/week { Day }
import ./brush { Brush, ink }

table paper(kind: Kind) -> Str {
  :sock => "#ffc9cf"
  :bone => "#c3e2f7"
  :ball => "#d3eeb0"
}

table paint(kind: Kind, is_golden: Bool) -> Str {
  _     | true => "#ffc61f"
  :sock | _    => "#e8475a"
  :bone | _    => "#fffdf4"
  :ball | _    => "#86c531"
}

const sock_outline = "M-1 -14 H11 V3 Q11 7 7 9 L-5 14 A6 6 0 0 1 -10 3 L-1 -1 z"

const bone_outline =
  "M-8 -4 H8 A5.5 5.5 0 1 1 15 0 A5.5 5.5 0 1 1 8 4 H-8 A5.5 5.5 0 1 1 -15 0 A5.5 5.5 0 1 1 -8 -4"

const ball_outline = "M-12 0 a12 12 0 1 0 24 0 a12 12 0 1 0 -24 0"

pub fn draw_thing(brush: Brush, card: Card) {
  (outline, markings) = match card.kind {
    :sock => (sock_outline, "M0 -9 H10 M0 -4 H10")
    :bone => (bone_outline, "M-5 -1 H3")
    :ball => (ball_outline, "M-7 -8 Q-1 0 -7 8 M7 -8 Q1 0 7 8")
  }

  brush.shape(paint(card.kind, card.is_golden), outline)
  brush.line("#fffdf4", 2.2, markings)
  brush.line(ink, 1.6, outline)
}

const tag_width = 58.0

// A buried card lies on its side. Its tag hangs off the left, clear of a set's points.
pub fn draw_card(brush: Brush, card: Card, width: F64, tag: Day?) {
  left = -width / 2.0
  brush.box("#00000055", left, -15.0, width, 35.0, radius: 7.0)
  brush.box(
    if card.is_golden { "#ffb400" } else { "#fffaf0" },
    left,
    -18.0,
    width,
    35.0,
    radius: 7.0,
  )
  rim = if card.is_golden { 4.0 } else { 2.0 }
  brush.box(
    paper(card.kind),
    left + rim,
    rim - 18.0,
    width - 2.0 * rim,
    35.0 - 2.0 * rim,
    radius: 5.0,
  )
  for x in [width * -0.34, width * 0.34] {
    if card.is_golden {
      brush.shape("#d98a00", "M{x} -9 q1 7 8 8 q-7 1 -8 8 q-1 -7 -8 -8 q7 -1 8 -8")
    } else {
      brush.dot("#ffffffb0", x, -0.5, 3.0)
    }
  }

  tag_left = left - 14.0
  thing_x = if tag is none { 0.0 } else { max(tag_left + tag_width + 17.0, 0.0) }
  brush.at(thing_x, -0.5, () => draw_thing(brush, card))
  if tag is some(due) {
    brush.box("#ffffff", tag_left - 1.5, -16.0, tag_width + 3.0, 31.0, radius: 8.0)
    brush.box("#5a2ea6", tag_left, -14.5, tag_width, 28.0, radius: 7.0)
    brush.write("#ffffff", 24.0, tag_left + tag_width / 2.0, 1.0, due.short_label())
  }
}
