// How the air moves in the kitchen.
import ./geometry { Point, Rect, point, rect }

// A draft pushes the bottle while that's inside its area.
pub table Draft | area: Rect                         | push: Point {
  steam         | rect(1185.0, 570.0, 1365.0, 915.0) | point(0.0, -170.0)
  breeze        | rect(600.0, 420.0, 1200.0, 800.0)  | point(90.0, 0.0)
}

// Each route has one of these. A layout's code ends in its name, so the names mustn't change.
pub table Air | drafts: [Draft] {
  still       | []
  steam       | [:steam]
  breeze      | [:breeze]
  both        | [:steam, :breeze]
}

pub fn Air.has(self, draft: Draft) -> Bool { @drafts.has(draft) }

// The same air, with one draft turned on or off.
pub fn Air.switched(self, draft: Draft, is_on: Bool) -> Air {
  Air.all.first_where(other => {
    Draft.all.all(it => other.has(it) == if it == draft { is_on } else { @has(it) })
  }) else panic("every mix of drafts has a name")
}

pub fn Air.wind_at(self, place: Point) -> Point {
  var wind = point(0.0, 0.0)
  for draft in @drafts {
    if draft.area.contains(place) { wind += draft.push }
  }

  wind
}
