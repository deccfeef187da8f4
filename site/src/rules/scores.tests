import ./layout { like_breakfast }
import ./routes { built_in }

test "a lemon is lost for a spill, and another for reaching par" {
  expect Score { route: :breakfast, ticks: 4799, spills: 0 }.lemons() == 3
  expect Score { route: :breakfast, ticks: 4800, spills: 0 }.lemons() == 2
  expect Score { route: :teatime, ticks: 4800, spills: 1 }.lemons() == 2
  expect Score { route: :teatime, ticks: 7200, spills: 4 }.lemons() == 1
}

test "the records keep the best time and the most lemons, for each route" {
  var records = Records {}
  expect not records.add(Score { route: :breakfast, ticks: 4000, spills: 0 })
  expect records.add(Score { route: :breakfast, ticks: 3000, spills: 1 })
  expect not records.add(Score { route: :breakfast, ticks: 3000, spills: 0 })
  expect not records.add(Score { route: :breakfast, ticks: 9000, spills: 2 })
  expect records.best_for(:breakfast) == Best { ticks: 3000, lemons: 3 }
  expect records.best_for(:teatime) is none
}

test "a layout's lemon for speed goes by its own par" {
  expect Score { route: :mine(like_breakfast()), ticks: 4919, spills: 0 }.lemons() == 3
  expect Score { route: :mine(like_breakfast()), ticks: 4920, spills: 0 }.lemons() == 2
}

test "a layout's record is for just that layout, whether it's mine or shared" {
  var records = Records {}, layout = like_breakfast()
  _ = records.add(Score { route: :mine(layout), ticks: 3200, spills: 0 })
  expect records.best_for(:shared(layout)) == Best { ticks: 3200, lemons: 3 }
  expect records.best_for(:breakfast) is none
  layout.switch(:breeze, true)
  expect records.best_for(:mine(layout)) is none
}

test "the records are filed as they always were" {
  expect built_in.map(key_of) == ["breakfast", "teatime", "midnight"]
}
