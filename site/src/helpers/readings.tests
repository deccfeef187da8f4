// What the page says.
import test_tabs { BrowserTab, css }

// What the menu says of the route that's chosen: its title, its summary and any best time.
pub fn chosen_route(tab: BrowserTab) -> List<Text> {
  tab.texts(css(".route[aria-pressed=true] > :is(b, small)"))
}

// The dashboard's reading under a name.
pub fn reading(tab: BrowserTab, name: Str) -> Text {
  position = tab.texts(css(".dashboard dt")).find(name) else panic("nothing is called {name}")
  tab.texts(css(".dashboard dd:not(.track)"))[position]
}

// The pressure, the fizz that's left and the mint.
pub fn mint_readings(tab: BrowserTab) -> List<Text> {
  ["Pressure", "Fizz left", "Mint"].map(name => reading(tab, name))
}

// What the pause, Sound and New bottle change, whether by their buttons or their keys.
pub data Status { is_paused: Bool = false, is_muted: Bool = false, spills: Int = 0 }

pub fn status(tab: BrowserTab) -> Status {
  (dialogs, sound) = (tab.count(css("dialog")), tab.attribute("Sound", "aria-pressed"))
  expect dialogs <= 1 and sound is some("true" | "false")
  Status {
    is_paused: dialogs == 1,
    is_muted: sound == "false",
    spills: reading(tab, "Spills").to_int() else panic("the spills are a number"),
  }
}
