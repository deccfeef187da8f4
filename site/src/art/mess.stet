// Drink and gas that have left the bottle.
import browser
import math { tau }
import ../rules/geometry { point, turned }
import ../rules/spray { Drop, Spray, Stain, puff_ticks }
import ./colors { color_of, shade_of }
import ./sketch { Pen, dot, line, scatter }

pub fn draw_spray(pen: Pen, spray: Spray) {
  // All the edges go down first, so that the drops run together into one jet.
  for drop in spray.drops { streak(pen, drop, shade_of(drop.drink), 3.0) }
  for drop in spray.drops { streak(pen, drop, color_of(drop.drink), 0.0) }
  for puff in spray.puffs {
    life = F64(puff.ticks_left) / F64(puff_ticks)
    dot(pen, puff.position, 26.0 - life * 21.0, "rgb(255 255 255 / {life * 0.8})")
  }
}

fn streak(pen: Pen, drop: Drop, color: Str, edge: F64) {
  tail = drop.velocity * -0.02
  width = min(F64(drop.liquid).sqrt() * 0.45, 12.0) + edge
  line(pen, "M{drop.position.x} {drop.position.y}l{tail.x} {tail.y}", color, width)
}

pub fn draw_stain(pen: Pen, stain: Stain) {
  (place, radius) = (stain.position, stain.radius)
  if not stain.is_puddle { splash(pen, stain) }
  pen.global_alpha = 0.62
  if stain.drip > 0.0 {
    line(pen, "M{place.x} {place.y}v{stain.drip}", color_of(stain.drink), radius * 0.3 + 1.0)
    dot(pen, place + point(0.0, stain.drip), radius * 0.24 + 0.8, shade_of(stain.drink))
  }

  // A darker blot, a little lower, gives the stain the rim of something thick and wet.
  blot(pen, stain, 1.2, shade_of(stain.drink))
  blot(pen, stain, 0.0, color_of(stain.drink))
  if radius > 6.0 and not stain.is_puddle {
    dot(pen, place - point(radius, radius) * 0.35, radius * 0.17, "#fff")
  }

  pen.global_alpha = 1
}

// A faint film joins the stains into a trail, and specks fly on ahead of each one.
fn splash(pen: Pen, stain: Stain) {
  pen.global_alpha = 0.055
  dot(pen, stain.position, 18.0 + stain.radius, color_of(stain.drink))
  pen.global_alpha = 0.8
  seed = (stain.position.x * 7.0).to_int_clamped()
  for i in 0..3 {
    reach = point(stain.radius * 1.4 + scatter(seed + i) * 24.0, 0.0)
    speck = stain.position + turned(reach, stain.heading + scatter(seed - i - 1) * 4.0 - 2.0)
    dot(pen, speck, 0.8 + scatter(seed + i + 5) * 1.6, color_of(stain.drink))
  }
}

fn blot(pen: Pen, stain: Stain, sag: F64, color: Str) {
  (x, y, radius) = (stain.position.x, stain.position.y + sag, stain.radius)
  pen.fill_style = color
  pen.begin_path()
  if stain.is_puddle {
    pen.ellipse(x, y, radius * 1.9, radius * 0.45, 0, 0, tau)
  } else {
    pen.ellipse(x, y, radius * 1.25, radius, stain.heading, 0, tau)
  }

  pen.fill()
}
