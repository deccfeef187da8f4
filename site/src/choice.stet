// The route that's chosen in the menu. A flight has its own, which it keeps whatever happens here.
import ./my_route
import ./rules/routes { Route }

pub live route = @unless_mine else Route.mine(my_route.layout)

// My route is never copied in here, so that the menu follows its edits, from any tab.
var unless_mine: Route? = Route.breakfast

pub fn choose(chosen: Route) {
  @unless_mine = if chosen is :mine(_) { none } else { chosen }
}
