// Paints the whole yard, from back to front.
import ../rules/game { Game }
import ../rules/yard { Spot }
import ./brush { Brush }
import ./garden
import ./layout { Layout, height }
import ./sky
import ./soil

pub fn draw(brush: Brush, game: Game, seconds: F64) {
  layout = Layout { width: brush.start(height) }
  hour = if game.phase is :daylight(now) { F64(Int(now)) } else { 4.0 }
  sky.draw(brush, layout, hour, seconds)
  garden.draw_fence(brush, layout)
  garden.draw_lawn(brush, layout)
  if game.gap() is some(gap) { garden.draw_gaze(brush, layout, game.week.yard, gap) }
  for prop in game.week.yard.props { garden.draw_prop(brush, layout, prop) }
  soil.draw(brush, layout)
  sky.draw_night(brush, layout, hour, seconds)
  for spot in Spot.all {
    soil.draw_pile(brush, layout, spot, game.stash.hole(spot).cards)
  }
}
