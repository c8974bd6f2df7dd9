// The canvas that shows the yard.
import browser
import ../picture/brush { Brush }
import ../picture/scene
import ../session

fn animate(canvas: HTMLCanvasElement) {
  brush = Brush { pen: canvas.get_context("2d") else return }
  loop {
    now = await Window.next_frame()
    scene.draw(brush, session.game, now / 1000.0)
  }
}

pub view Stage() {
  <section class="stage">
    <canvas id="yard" role="img" aria-label="The yard" on.mount={await animate(element)}></canvas>
  </section>
}
