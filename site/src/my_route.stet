// The layout that this browser keeps.
import storage
import ./rules/codes
import ./rules/drinks { Drink }
import ./rules/geometry { Point }
import ./rules/layout { Layout }
import ./rules/routes { Draft }
import ./rules/spots { Spot }

pub live layout = layout_in(@kept.value)

live kept = storage.slot("lemonade-lander-route", "")

// One that can't be read, or breaks the rules, goes back to how it was at first.
fn layout_in(code: Str) -> Layout { codes.parse(code) else Layout() }

// Each change is made to the newest layout, which another tab may have saved, and is kept at once.
fn change(make_change: pure fn(edit Layout)) {
  @kept.change(code => {
    var changed = layout_in(code)
    make_change(edit changed)
    code = codes.write(changed)
  })
}

// Returns where the coaster went, or none if there's no room.
pub fn place(drink: Drink, aim: Point) -> Spot? {
  @kept.change(code => {
    var changed = layout_in(code)
    if not changed.place(drink, aim) { return none }
    code = codes.write(changed)
    changed.spot_of(drink)
  })
}

pub fn remove(drink: Drink) { change(it => it.remove(drink)) }
pub fn switch(draft: Draft, is_on: Bool) { change(it => it.switch(draft, is_on)) }
