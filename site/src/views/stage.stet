// The canvas that shows the yard, with a button over each hole.
import browser
import icons { Icon }
import ../picture/brush { Brush }
import ../picture/layout { Layout, height, shaft_bottom }
import ../picture/scene
import ../playback
import ../rules/week { Hour }
import ../rules/yard { Spot }
import ../session
import ../words

fn animate(canvas: HTMLCanvasElement) {
  brush = Brush { pen: canvas.get_context("2d") else return }
  loop {
    now = await Window.next_frame()
    layout = Layout { width: brush.start(height) }
    frame = playback.current_frame(layout, session.latest, session.lifted)
    seconds = if playback.prefers_stillness() { 0.0 } else { now / 1000.0 }
    scene.draw(brush, layout, session.latest, frame, seconds)
  }
}

pub view Stage() {
  <section class="stage" style.--picture-height={height} style.--shaft-bottom={shaft_bottom}>
    <canvas id="yard" role="img" aria-label="The yard" on.mount={await animate(element)}></canvas>
    <div class="holes">
      for spot in Spot.all {
        <button
          class="hole {spot.name}"
          aria-label={words.describe_hole(session.game, spot)}
          aria-describedby="eyes-{spot.name}"
          on.click={session.pick_hole(spot)}
        >
          <span class="name">{spot.label}</span>
          <Forecast spot={spot}/>
        </button>
        <p id="eyes-{spot.name}" class="sr-only">{words.forecast(session.game, spot)}</p>
      }
    </div>
  </section>
}

// There's an eye for each of today's digs, which is open if he'll see this hole then.
view Forecast(spot: Spot) {
  <span class="forecast">
    if session.game.phase is :daylight(now) {
      for hour in Hour.all {
        is_watched = session.game.week.is_watched_at(session.game.day, hour, spot)
        <span
          class.watched={is_watched}
          class.now={hour == now}
          class.past={Int(hour) < Int(now)}
          title="{hour.label}: {words.sight(is_watched)}"
        >
          if is_watched { <Icon name={icons.eye}/> } else { <Icon name={icons.eye_closed}/> }
        </span>
      }
    }
  </span>
}
