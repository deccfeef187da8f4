// The drinks that coasters pour, each with its own fizz.
//
// - gas: the units of gas that are dissolved in a fresh bottle.
// - liveliness: the units of that gas which one unit of shaking frees.
// - top_pressure: the pressure, in millibars, at which shaking stops freeing any more.
// - thickness: how quickly the sloshing dies down.
pub table Drink | title: Str | gas: Gas | liveliness: Liveliness | top_pressure: Pressure
    | thickness: F64 {
  lemonade       | "Lemonade"       | 1_600_000 | 30 | 4000 | 2.0
  cherryade      | "Cherryade"      | 1_300_000 | 70 | 4400 | 1.5
  ginger_beer    | "Ginger beer"    | 2_400_000 | 26 | 6000 | 2.0
  cream_soda     | "Cream soda"     | 1_900_000 | 17 | 3600 | 6.0
  limeade        | "Limeade"        | 850_000   | 36 | 3200 | 2.2
  blue_raspberry | "Blue raspberry" | 2_000_000 | 45 | 4800 | 0.7
}

pub const most_gas = 2_400_000
pub const most_liveliness = 70
pub const most_pressure = 6000

// One unit of gas fills one microliter at one bar.
pub type Gas = Int where 0 <= it <= most_gas
pub type Liveliness = Int where 1 <= it <= most_liveliness
pub type Pressure = Int where 0 <= it <= most_pressure

// No two drinks have the same fizz.
claim every one: Drink {
  every other: Drink {
    one == other
      or (one.gas != other.gas
        and one.liveliness != other.liveliness
        and one.top_pressure != other.top_pressure)
  }
}
