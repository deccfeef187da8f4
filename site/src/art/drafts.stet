// Moving air, drawn as wisps that drift through the area where it pushes.
import browser
import math { pi }
import ../rules/air { Draft }
import ../rules/geometry { point }
import ../rules/routes { Route }
import ./sketch { Pen, at, line, scatter }

pub fn draw(pen: Pen, route: Route, seconds: F64) {
  for draft in route.air().drafts {
    for i in 0..12 { wisp(pen, draft, i, seconds) }
  }
}

fn wisp(pen: Pen, draft: Draft, number: Int, seconds: F64) {
  area = draft.area
  progress = (scatter(number) + seconds * 0.4).floor_mod(1.0)
  lane = (F64(number) + 0.5) / 12.0
  (place, width) = match draft {
    :steam => (
      point(
        area.left + lane * area.width(),
        area.bottom - 40.0 - progress * (area.height() - 80.0),
      ),
      11.0,
    )
    :breeze => (
      point(area.left + 40.0 + progress * (area.width() - 80.0), area.top + lane * area.height()),
      3.0,
    )
  }

  at(pen, place, () => {
    pen.rotate(draft.push.y.atan2(draft.push.x))
    line(pen, "M-40 0q20 -12 40 0t40 0", "rgb(255 255 255 / {(progress * pi).sin() * 0.65})", width)
  })
}
