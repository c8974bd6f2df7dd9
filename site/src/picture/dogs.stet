// The two dogs.
import ../rules/cards { Card }
import ../rules/neighbor { Neighbor }
import ./brush { Brush, ink }
import ./layout { scatter }
import ./treasure

pub table Coat | fur: Str  | patch: Str | muzzle: Str | collar: Str {
  white        | "#fffaf0" | "#c9803c"  | "#f3e4cb"   | "#2f8fd0"
  golden       | "#eab05c" | "#a8682a"  | "#fbe6bd"   | "#d9473a"
  gray         | "#a3a9b5" | "#4b505e"  | "#eceef2"   | "#e0a020"
  chocolate    | "#9a5c3c" | "#4f2c1e"  | "#e3b084"   | "#9a68e0"
}

pub table coat_of(neighbor: Neighbor) -> Coat {
  :biscuit => :golden
  :pepper  => :gray
  :baron   => :chocolate
}

pub type Gait = standing | running | digging | sleeping

// The point is between the dog's feet. `facing` is 1 for right and -1 for left.
pub data Pose {
  x: F64,
  y: F64,
  facing: F64 = 1.0,
  gait: Gait = :standing,
  carrying: List<Card> = [],
}

pub fn draw(brush: Brush, coat: Coat, pose: Pose, scale: F64, seconds: F64) {
  brush.at(pose.x, pose.y, scale: scale, facing: pose.facing, () => {
    brush.oval("#12301f44", 4.0, 0.0, 48.0, 7.0)
    if pose.gait == :digging { draw_dirt(brush, seconds) }
    if pose.gait != :sleeping { draw_legs(brush, coat, pose.gait, seconds) }
    (drop, tilt) = match pose.gait {
      :standing => ((seconds * 3.0).sin(), 0.0)
      :running => ((seconds * 26.0).sin() * 3.0, 0.0)
      :digging => (0.0, 0.45 + (seconds * 40.0).sin() * 0.03)
      :sleeping => (17.0 + (seconds * 2.0).sin(), 0.0)
    }

    brush.at(-16.0, drop - 36.0, angle: tilt, () => {
      is_asleep = pose.gait == :sleeping
      draw_body(brush, coat, if is_asleep { -1.3 } else { (seconds * 11.0).sin() * 0.3 })
      brush.at(48.0, if is_asleep { 1.0 } else { -24.0 }, () => draw_head(brush, coat, pose))
    })
  })
}

fn draw_dirt(brush: Brush, seconds: F64) {
  for i in 0..18 {
    flight = (seconds * 2.6 + scatter(i, 10)) % 1.0
    x = 24.0 - flight * (90.0 + scatter(i, 11) * 60.0)
    y = -flight * (1.1 - flight) * (100.0 + scatter(i, 12) * 180.0)
    brush.dot(if i % 2 == 0 { "#6b4226" } else { "#a87444" }, x, y, 6.0 - flight * 3.5)
  }
}

fn draw_legs(brush: Brush, coat: Coat, gait: Gait, seconds: F64) {
  for i, x in [-18.0, 22.0, -28.0, 12.0] {
    is_near = i >= 2
    is_moving = gait == :running or (gait == :digging and x > 0.0)
    swing = if is_moving { (seconds * 26.0 + F64(i) * 1.6).sin() * 14.0 } else { 0.0 }
    brush.line(if is_near { coat.fur } else { coat.muzzle }, 11.0, "M{x} -28 l{swing} 24 h3")
  }
}

fn draw_body(brush: Brush, coat: Coat, wag: F64) {
  brush.at(-18.0, -5.0, angle: wag, () => brush.line(coat.patch, 8.0, "M0 0 q-16 -6 -16 -26"))
  brush.oval(coat.fur, 13.0, 0.0, 37.0, 19.0)
  brush.oval(coat.patch, 5.0, -10.0, 15.0, 9.0, angle: -0.1)
}

fn draw_head(brush: Brush, coat: Coat, pose: Pose) {
  brush.oval(coat.collar, -4.0, 9.0, 17.0, 14.0, angle: 0.5)
  brush.dot(coat.fur, 0.0, 0.0, 20.0)
  for i, card in pose.carrying {
    brush.at(33.0 - F64(i) * 19.0, 21.0, scale: 0.85, () => treasure.draw_thing(brush, card))
  }

  if coat != :white {
    brush.shape("#2c2833", "M-14 -13 H15 L20 0 H-18 z")
    brush.oval("#ffffff", 7.0, -6.0, 6.0, 5.0)
  }

  brush.oval(coat.muzzle, 20.0, 6.0, 15.0, 9.5)
  brush.oval(ink, 33.0, 2.0, 5.0, 4.0)
  brush.oval(coat.patch, -12.0, -1.0, 9.0, 18.0, angle: 0.3)
  if pose.gait == :sleeping {
    brush.line(ink, 2.0, "M3 -5 q4 4 9 0")
  } else {
    brush.dot(ink, 8.0, -6.0, 3.4)
    brush.dot("#ffffff", 9.0, -7.0, 1.1)
  }
}

// The neighbor's face from the front, with his burglar's mask. `glance` runs from -1 to 1.
pub fn draw_face(brush: Brush, neighbor: Neighbor, glance: F64) {
  coat = coat_of(neighbor)
  brush.oval(coat.fur, 0.0, 0.0, 27.0, 26.0)
  brush.shape("#2c2833", "M-26 -13 Q0 -19 26 -13 L27 0 Q12 8 0 1 Q-12 8 -27 0 z")
  for side in [-1.0, 1.0] {
    brush.oval(coat.patch, side * 29.0, -3.0, 9.0, 21.0, angle: side * -0.3)
    brush.oval("#ffffff", side * 11.0, -6.0, 7.0, 6.0)
    brush.dot(ink, side * 11.0 + glance * 3.2, -4.5, 3.4)
  }

  if neighbor == :biscuit { brush.oval("#f2788a", 3.0, 25.0, 5.0, 8.0) }
  brush.oval(coat.muzzle, 0.0, 13.0, 15.0, 11.0)
  brush.oval(ink, 0.0, 7.0, 6.0, 4.2)
  brush.line(ink, 1.6, "M-8 16 q5 4 8 -2 q3 6 8 2 M0 9 v5")
  if neighbor == :pepper {
    brush.line(coat.muzzle, 5.0, "M-18 -19 l12 3 M18 -19 l-12 3")
  }

  if neighbor == :baron {
    brush.line("#ffd84d", 1.8, "M20 -6 a9 9 0 1 0 0 0.1 q5 14 -1 26")
  }
}
