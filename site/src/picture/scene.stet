// Paints a frame, from back to front.
import ../rules/game { Game, points_per_fetch }
import ../rules/neighbor { Neighbor }
import ../rules/tag_standing { shown_tag }
import ../rules/yard { Gap, Spot }
import ./brush { Brush, ink }
import ./dogs { Coat, Pose }
import ./frame { Frame }
import ./garden
import ./layout { Layout, lawn_top, prop_row, scatter }
import ./sky
import ./soil
import ./treasure

pub fn draw(brush: Brush, layout: Layout, game: Game, frame: Frame, seconds: F64) {
  sky.draw(brush, layout, frame.hour, seconds)
  garden.draw_fence(brush, layout)
  if frame.gap is some(gap) { draw_watcher(brush, layout, game.neighbor, gap, frame) }
  garden.draw_lawn(brush, layout)
  if frame.gaze is some(gap) {
    brush.faded(frame.peek, () => garden.draw_gaze(brush, layout, game.week.yard, gap))
  }

  soil.draw(brush, layout)
  draw_dogs(brush, layout, game.neighbor, frame, seconds, pose => pose.y < prop_row)
  for prop in game.week.yard.props { garden.draw_prop(brush, layout, prop) }
  sky.draw_night(brush, layout, frame.hour, seconds)
  for spot in Spot.all {
    soil.draw_pile(brush, layout, spot, frame.piles[Int(spot)], card => shown_tag(game, card))
  }

  for loose in frame.loose {
    brush.at(
      layout.x(loose.spot.x),
      loose.y,
      () => treasure.draw_card(brush, loose.card, layout.card_width(), shown_tag(game, loose.card)),
    )
  }

  draw_dogs(brush, layout, game.neighbor, frame, seconds, pose => pose.y >= prop_row)
  if frame.dog.gait == :sleeping { draw_snores(brush, frame.dog, seconds) }
  if frame.is_praised { draw_praise(brush, layout, frame.dog, seconds) }
  if frame.thief is some(thief) and frame.remark != "" { draw_remark(brush, thief, frame.remark) }
}

// He ducks behind the lawn, which is painted after him.
fn draw_watcher(brush: Brush, layout: Layout, neighbor: Neighbor, gap: Gap, frame: Frame) {
  (x, coat) = (layout.x(gap.x), dogs.coat_of(neighbor))
  brush.at(x, lawn_top - 44.0 + (1.0 - frame.peek) * 80.0, scale: 1.15, () => {
    brush.oval(coat.patch, 0.0, 36.0, 20.0, 24.0)
    for side in [-1.0, 1.0] { brush.oval(coat.fur, side * 13.0, 36.0, 10.0, 7.0) }
    dogs.draw_face(brush, neighbor, ((frame.dog.x - x) / 150.0).clamp(-1.0, 1.0))
    if frame.is_noticed {
      brush.dot("#ffd84d", 0.0, -50.0, 17.0)
      brush.write(ink, 26.0, 0.0, -48.0, "!")
    }
  })
}

fn draw_dogs(
  brush: Brush,
  layout: Layout,
  neighbor: Neighbor,
  frame: Frame,
  seconds: F64,
  is_in_layer: fn(Pose) -> Bool,
) {
  scale = (layout.width / 850.0).clamp(0.78, 1.0)
  if is_in_layer(frame.dog) { dogs.draw(brush, Coat.white, frame.dog, scale, seconds) }
  if frame.thief is some(thief) and is_in_layer(thief) {
    dogs.draw(brush, dogs.coat_of(neighbor), thief, scale, seconds)
  }
}

fn draw_snores(brush: Brush, sleeper: Pose, seconds: F64) {
  for i in 0..3 {
    rise = (seconds * 0.4 + F64(i) / 3.0) % 1.0
    (x, y) = (sleeper.x + sleeper.facing * (44.0 + rise * 30.0), sleeper.y - 48.0 - rise * 46.0)
    brush.faded(1.2 - rise, () => brush.write("#ffffff", 14.0 + rise * 12.0, x, y, "z"))
  }
}

const heart = "M0 9 C-18 -3 -7 -16 0 -6 C7 -16 18 -3 0 9"

fn draw_praise(brush: Brush, layout: Layout, dog: Pose, seconds: F64) {
  for i in 0..6 {
    rise = (seconds * 0.5 + scatter(i, 13)) % 1.0
    x = dog.x + (F64(i) - 2.5) * (16.0 + rise * 14.0)
    brush.at(x, dog.y - 70.0 - rise * 70.0, scale: 1.0 + rise, () => {
      brush.faded(2.0 - rise * 2.0, () => brush.shape("#ff5c8a", heart))
    })
  }

  half = 112.0
  brush.at(min(max(dog.x, half + 8.0), layout.width - half - 8.0), dog.y - 180.0, () => {
    brush.box("#ffd84d", -half, -26.0, 2.0 * half, 52.0, radius: 24.0)
    brush.write(ink, 26.0, 0.0, 1.0, "Good dog! +{points_per_fetch}")
  })
}

fn draw_remark(brush: Brush, speaker: Pose, remark: Str) {
  width = F64(remark.size) * 10.0 + 34.0
  brush.at(speaker.x + speaker.facing * 30.0, speaker.y - 118.0, () => {
    brush.box("#fffaf0", -width / 2.0, -20.0, width, 40.0, radius: 18.0)
    brush.shape("#fffaf0", "M-8 19 l8 13 l8 -13 z")
    brush.write(ink, 19.0, 0.0, 1.0, remark)
  })
}
