// The walls, the floor and the light, none of which the bottle can hit.
import browser
import ../rules/geometry { point }
import ../rules/kitchen { floor, height, width }
import ../rules/routes { Route }
import ./sketch { Pen, at, box, circle, fill, line, oval, paper, scatter }

const faded = "#8fb5b3"
const lamp = point(1990.0, 96.0)

pub fn draw(pen: Pen, route: Route) {
  wallpaper(pen)
  tiles(pen)
  floorboards(pen)
  at(pen, point(1500.0, 170.0), () => clock(pen, route))
  at(pen, point(1730.0, 180.0), () => lemon_print(pen))
  at(pen, point(250.0, 800.0), () => utensils(pen))
  at(pen, point(785.0, 1000.0), () => tap(pen))
  at(pen, lamp, () => lampshade(pen))
}

fn wallpaper(pen: Pen) {
  fill(pen, box(0.0, 0.0, width, height), "#bfdedb")
  for column in 0..30 {
    x = F64(column) * 80.0
    fill(pen, box(x, 0.0, 40.0, floor), "#c6e3df")
    for row in 0..15 {
      y = F64(row) * 90.0 + F64(column % 2) * 45.0 + 20.0
      fill(pen, "M{x + 60.0} {y}l4 7l-4 7l-4 -7z", "#afd3d0")
    }
  }
}

fn tiles(pen: Pen) {
  fill(pen, box(0.0, 760.0, 1420.0, 240.0), "#cfdcdc")
  for row in 0..6 {
    for column in 0..19 {
      left = F64(column) * 80.0 - F64(row % 2) * 40.0 + 1.5
      tile = box(left, 761.5 + F64(row) * 40.0, min(77.0, 1419.0 - left), 37.0, radius: 3.0)
      if left < 1410.0 {
        fill(pen, tile, "hsl(175 25% {92.0 + scatter(row * 31 + column) * 3.0}%)")
      }
    }
  }

  fill(pen, box(0.0, 750.0, 1420.0, 11.0), "#9cc4c1")
}

fn floorboards(pen: Pen) {
  fill(pen, box(0.0, floor - 44.0, width, 44.0), "#e3efec")
  line(pen, "M0 {floor - 36.0}H{width}", "#c9dcd9", 3.0)
  for column in 0..40 {
    for row in 0..2 {
      color = if (column + row) % 2 == 0 { "#4b4a63" } else { "#f1e8d6" }
      fill(pen, box(F64(column) * 60.0, floor + F64(row) * 30.0, 60.0, 30.0), color)
    }
  }
}

table hour_of(route: Route) -> F64 {
  :teatime  => 4.0
  :midnight => 12.0
  else      => 8.0
}

fn clock(pen: Pen, route: Route) {
  fill(pen, circle(0.0, 0.0, 62.0), faded)
  fill(pen, circle(0.0, 0.0, 53.0), "#eef6f2")
  for _ in 0..12 {
    pen.rotate(30.0.to_radians())
    line(pen, "M0 -46v6", faded, 3.0)
  }

  line(pen, "M0 0v-38", "#5f8886", 4.0)
  pen.rotate((hour_of(route) * 30.0).to_radians())
  line(pen, "M0 0v-25", "#5f8886", 6.0)
}

fn lemon_print(pen: Pen) {
  line(pen, "M-40 -72L0 -104L40 -72", faded, 2.0)
  fill(pen, box(-66.0, -74.0, 132.0, 156.0, radius: 4.0), faded)
  fill(pen, box(-57.0, -65.0, 114.0, 138.0), "#f1f5e9")
  fill(pen, "M-42 34Q-44 -18 14 -20L30 -24L31 -8Q36 40 -24 44L-40 46z", "#efe08d")
  fill(pen, "M24 -24Q-6 -26 -14 -52Q20 -54 24 -24z", "#a3c99b")
}

fn utensils(pen: Pen) {
  line(pen, "M-30 0h150", "#a9bcbd", 6.0)
  line(pen, "M-5 0v70M45 0v60M95 0v50", "#b4c5c6", 6.0)
  fill(pen, "M-26 70h42a21 22 0 0 1 -42 0z", "#b4c5c6")
  fill(pen, box(31.0, 56.0, 28.0, 42.0, radius: 5.0), "#b4c5c6")
  line(pen, oval(95.0, 76.0, 14.0, 28.0) + oval(95.0, 76.0, 6.0, 28.0), "#b4c5c6", 2.5)
}

fn tap(pen: Pen) {
  line(pen, "M0 0v-88a28 28 0 0 1 56 0v10", "#aebfc2", 13.0)
  line(pen, "M-40 0v-24m-12 0h24M40 0v-24m-12 0h24", "#aebfc2", 9.0)
}

fn lampshade(pen: Pen) {
  line(pen, "M0 -96v56", faded, 4.0)
  fill(pen, circle(0.0, 8.0, 17.0), "#fdf6cf")
  fill(pen, "M-58 6Q-54 -44 0 -46Q54 -44 58 6z", faded)
}

// Tints all that has been drawn so far, for the time of day.
pub fn light(pen: Pen, route: Route) {
  (source, near, far) = match route {
    :breakfast | :mine(_) | :shared(_) => (point(760.0, 600.0), "#ffffff", "#eef0fa")
    :teatime => (point(760.0, 600.0), "#fff8dc", "#ffdcd2")
    :midnight => (lamp, "#f7e2cc", "#626cb8")
  }

  glow = pen.create_radial_gradient(source.x, source.y, 60, source.x, source.y, 1200)
  glow.add_color_stop(0, near)
  glow.add_color_stop(1, far)
  pen.global_composite_operation = :multiply
  pen.fill_style = glow
  pen.fill_rect(0, 0, width, height)
  pen.global_composite_operation = :source_over
}

table sky_of(route: Route) -> (Str, Str, Str) {
  :teatime  => ("#f2a58c", "#ffe3a1", "#b99a76")
  :midnight => ("#151a45", "#3b3f86", "#1f2a52")
  else      => ("#8fd0f2", "#e6f6f7", "#9fd19a")
}

pub fn window_frame(pen: Pen) {
  fill(pen, box(592.0, 432.0, 336.0, 368.0, radius: 5.0), paper)
  line(pen, "M548 420H972", faded, 7.0)
  for (x, side) in [(556.0, 1.0), (964.0, -1.0)] {
    at(pen, point(x, 420.0), () => {
      pen.scale(side, 1)
      fill(pen, "M0 0h54Q54 150 22 230Q40 290 34 330H-2Q8 280 2 230z", "#e9b7ad")
      line(pen, "M16 8Q18 140 10 222M36 8Q34 140 16 222M14 244v78", "#dca196", 3.0)
      line(pen, "M1 232h22", paper, 7.0)
    })
  }
}

// The garden has its own light, so it's drawn after the room has been tinted.
pub fn garden(pen: Pen, route: Route) {
  (high, low, hills) = sky_of(route)
  pen.save()
  panes = [(614.0, 452.0), (766.0, 452.0), (614.0, 622.0), (766.0, 622.0)]
  pen.clip(Path2D(panes.map(((x, y)) => box(x, y, 140.0, 158.0)).join("")))
  sky = pen.create_linear_gradient(0, 450, 0, 760)
  sky.add_color_stop(0, high)
  sky.add_color_stop(1, low)
  pen.fill_style = sky
  pen.fill_rect(600, 440, 320, 350)
  match route {
    :breakfast | :mine(_) | :shared(_) =>
      fill(pen, box(640.0, 520.0, 96.0, 26.0, radius: 13.0) + circle(682.0, 518.0, 22.0), "#fff")
    :teatime => fill(pen, circle(836.0, 700.0, 40.0), "#fff6d6")
    :midnight => {
      fill(pen, "M846 484a36 36 0 1 0 24 56a32 32 0 0 1 -24 -56z", "#fff6d6")
      for i in 0..24 {
        fill(pen, circle(614.0 + scatter(i) * 290.0, 455.0 + scatter(i + 50) * 240.0, 1.6), "#fff")
      }
    }
  }

  fill(pen, "M600 730Q680 680 770 726Q850 700 920 716V790H600z", hills)
  pen.restore()
}
