// The layout that this browser keeps.
import storage
import ./rules/codes
import ./rules/layout { Layout }

pub live layout = layout_in(@kept.value)

live kept = storage.slot("lemonade-lander-route", "")

// One that can't be read, or breaks the rules, goes back to how it was at first.
fn layout_in(code: Str) -> Layout { codes.parse(code) else Layout() }
