// Small pictures that are drawn once.
import browser
import ../picture/brush { Brush }
import ../picture/treasure
import ../rules/cards { Card }

pub view Thing(card: Card) {
  <canvas
    class="thing"
    key={card.label()}
    width="160"
    height="128"
    aria-hidden="true"
    on.mount={draw_thing(element, card)}
  ></canvas>
}

fn draw_thing(canvas: HTMLCanvasElement, card: Card) {
  brush = Brush { pen: canvas.get_context("2d") else return }
  brush.at(80.0, 62.0, scale: 3.8, () => treasure.draw_thing(brush, card))
}
