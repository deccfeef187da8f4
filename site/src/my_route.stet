// The layout that this browser keeps.
import storage
import ./rules/air { Draft }
import ./rules/codes
import ./rules/drinks { Drink }
import ./rules/geometry { Point }
import ./rules/layout { Layout }
import ./rules/spots { Spot }

pub live layout = layout_in(@kept.value)

live kept = storage.slot("lemonade-lander-route", "")

// One that can't be read, or breaks the rules, goes back to how it was at first.
fn layout_in(code: Str) -> Layout { codes.parse(code) else Layout() }

// Each change is made to the newest layout, which another tab may have saved, and is kept at once.
// If `try_change` returns false, nothing is written, and the result is none.
fn change(try_change: pure fn(edit Layout) -> Bool) -> Layout? {
  @kept.change(code => {
    var changed = layout_in(code)
    if not try_change(edit changed) { return none }
    code = codes.write(changed)
    changed
  })
}

// Returns where the coaster went, or none if there's no room.
pub fn place(drink: Drink, aim: Point) -> Spot? {
  change(it => it.place(drink, aim))?.spot_of(drink)
}

pub fn remove(drink: Drink) {
  _ = change(it => {
    it.remove(drink)
    true
  })
}

pub fn switch(draft: Draft, is_on: Bool) {
  _ = change(it => {
    it.switch(draft, is_on)
    true
  })
}
