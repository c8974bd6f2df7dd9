// Small pictures that are drawn once.
import browser
import ../picture/brush { Brush }
import ../picture/dogs
import ../picture/treasure
import ../rules/cards { Card }
import ../rules/neighbor { Neighbor }

pub view Thing(card: Card) {
  <canvas
    class="thing"
    key={card.label()}
    width="160"
    height="128"
    aria-hidden="true"
    on.mount={draw_thing(element, card)}
  ></canvas>
}

fn draw_thing(canvas: HTMLCanvasElement, card: Card) {
  brush = Brush { pen: canvas.get_context("2d") else return }
  brush.at(80.0, 62.0, scale: 3.8, () => treasure.draw_thing(brush, card))
}

pub view Portrait(neighbor: Neighbor) {
  <canvas
    class="portrait"
    key={neighbor.name}
    width="176"
    height="144"
    aria-hidden="true"
    on.mount={draw_portrait(element, neighbor)}
  ></canvas>
}

fn draw_portrait(canvas: HTMLCanvasElement, neighbor: Neighbor) {
  brush = Brush { pen: canvas.get_context("2d") else return }
  brush.at(88.0, 66.0, scale: 2.1, () => dogs.draw_face(brush, neighbor, -0.7))
}
