// The color of each drink, and a darker one for its edges.
import ../rules/drinks { Drink }

pub table color_of(drink: Drink) -> Literal {
  :lemonade       => "#ffd21f"
  :cherryade      => "#ee3355"
  :ginger_beer    => "#f28f24"
  :cream_soda     => "#ff8fcf"
  :limeade        => "#86d926"
  :blue_raspberry => "#35a0ff"
}

pub table shade_of(drink: Drink) -> Literal {
  :lemonade       => "#dba400"
  :cherryade      => "#b81a3c"
  :ginger_beer    => "#bf630a"
  :cream_soda     => "#d957a3"
  :limeade        => "#559f0e"
  :blue_raspberry => "#1670cc"
}
