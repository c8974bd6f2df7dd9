// The sky tells the time. `hour` runs from 0 at dawn through 3 at dusk to 4 at midnight, and 5 is
// the next dawn.
import ./brush { Brush }
import ./layout { Layout, blend, height, lawn_top, scatter }

type Rgb = (F64, F64, F64)

const zeniths: [Rgb; 5] = [
  (150.0, 186.0, 232.0), (112.0, 190.0, 240.0), (88.0, 172.0, 236.0), (128.0, 104.0, 184.0),
  (18.0, 24.0, 66.0),
]

const horizons: [Rgb; 5] = [
  (255.0, 208.0, 176.0), (214.0, 240.0, 252.0), (190.0, 230.0, 250.0), (255.0, 160.0, 104.0),
  (58.0, 70.0, 134.0),
]

pub fn darkness(hour: F64) -> F64 { max(1.0 - (hour - 4.0).abs(), 0.0) }

fn shade(colors: [Rgb; 5], hour: F64) -> Text {
  index = hour.floor().to_int_clamped(0, 5)
  (from, to, share) = (colors[index % 5], colors[(index + 1) % 5], hour - hour.floor())
  "rgb({blend(from.0, to.0, share)} {blend(from.1, to.1, share)} {blend(from.2, to.2, share)})"
}

pub fn draw(brush: Brush, layout: Layout, hour: F64, seconds: F64) {
  brush.band(shade(zeniths, hour), shade(horizons, hour), 0.0, 110.0, layout.width)
  brush.faded(1.0 - darkness(hour), () => {
    draw_sun(brush, layout, if hour > 4.0 { hour - 5.0 } else { hour })
    for i in 0..4 {
      x = (scatter(i, 1) * 1400.0 + seconds * F64(4 + i)) % (layout.width + 160.0) - 80.0
      brush.at(x, 30.0 + F64(i) * 12.0, () => {
        brush.shape(
          "#ffffffb8",
          "M-44 10 a12 12 0 0 1 6 -22 a20 20 0 0 1 38 -6 a16 16 0 0 1 28 8 a10 10 0 0 1 4 20 z",
        )
      })
    }
  })

  // This is the neighbor's hedge, which shows above the fence and through its gaps.
  for i in 0..=20 {
    brush.dot("#5c9558", layout.x(i * 5), 122.0 - scatter(i, 2) * 22.0, 40.0)
  }

  brush.band("#5c9558", "#27482c", 105.0, lawn_top + 1.0, layout.width)
}

fn draw_sun(brush: Brush, layout: Layout, hour: F64) {
  (x, y) = (layout.width * (0.1 + hour * 0.265), 28.0 + (hour - 1.5).powi(2) * 13.0)
  brush.dot("#fff3b055", x, y, 34.0)
  brush.dot("#ffe27a", x, y, 22.0)
}

// This goes over the yard, so that the moon and stars aren't dimmed with it.
pub fn draw_night(brush: Brush, layout: Layout, hour: F64, seconds: F64) {
  brush.faded(darkness(hour), () => {
    brush.band("#101a52a0", "#101a5250", 0.0, height, layout.width)
    for i in 0..36 {
      twinkle = 1.2 + 0.5 * (seconds * 2.0 + F64(i)).sin()
      brush.dot("#fffbe0", scatter(i, 3) * layout.width, 4.0 + scatter(i, 4) * 54.0, twinkle)
    }

    brush.at(
      layout.x(88),
      32.0,
      () => brush.shape("#fff4c4", "M4 -20 a20 20 0 1 0 15 28 a17 17 0 0 1 -15 -28"),
    )
  })
}
