// Signs round the bottle, for a player whose eyes can't leave it to read the gauges.
import browser
import math { pi, tau }
import ../rules/bottle { Bottle }
import ../rules/flight { Flight, bursting_speed, landing_ticks }
import ../rules/geometry { point, turned }
import ./sketch { Pen, at, coral, ink, inked, label, line, paper }

const radius = 82.0
const gauge_start = -pi / 2.0 - 0.6
const gauge_sweep = 1.2
const green = "#7fe0b0"

pub fn draw(pen: Pen, flight: Flight) {
  if flight.stage != :flying { return }
  body = flight.bottle.body
  at(pen, body.position, () => {
    if flight.coaster_pouring() is not none and flight.stay is some(stay) {
      progress = min(F64(stay.ticks) / F64(landing_ticks), 1.0)
      arc(pen, -pi / 2.0, tau * progress, paper, 7.0)
    } else {
      pressure_gauge(pen, flight.bottle)
    }

    if body.velocity.length() > bursting_speed * 0.9 { speed_warning(pen) }
  })
}

fn pressure_gauge(pen: Pen, bottle: Bottle) {
  top = F64(bottle.contents.drink.top_pressure)
  (level, mark) = (F64(bottle.contents.pressure()) / top, bottle.hover_pressure() / top)
  arc(pen, gauge_start, gauge_sweep, ink, 11.0)
  arc(pen, gauge_start, gauge_sweep * level, if level < mark { coral } else { green }, 6.0)
  toward_mark = turned(point(1.0, 0.0), gauge_start + gauge_sweep * mark)
  (from, to) = (toward_mark * (radius - 4.0), toward_mark * (radius + 4.0))
  line(pen, "M{from.x} {from.y}L{to.x} {to.y}", paper, 2.5)
}

fn speed_warning(pen: Pen) {
  inked(pen, "M78 -62l20 36h-40z", "#e8453c")
  label(pen, "!", 78.0, -38.0, 21, paper)
}

fn arc(pen: Pen, start: F64, sweep: F64, color: Str, width: F64) {
  pen.stroke_style = color
  pen.line_width = width
  pen.line_cap = :round
  pen.begin_path()
  pen.arc(0, 0, radius, start, start + sweep)
  pen.stroke()
}
