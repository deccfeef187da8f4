test control_for {
  "ArrowLeft"  => some(:left)
  "KeyA"       => some(:left)
  "ArrowRight" => some(:right)
  "KeyD"       => some(:right)
  "Space"      => some(:cap)
  "ArrowUp"    => some(:cap)
  "KeyW"       => some(:cap)
  "ArrowDown"  => none
  "KeyR"       => none
}

test "the newer tilt key wins, and the older takes over when that's let go" {
  var keys = Keys()
  keys.press("ArrowLeft", :left)
  keys.press("ArrowRight", :right)
  keys.press("Space", :cap)
  expect keys.controls() == Controls { turn: :right, is_cap_open: true }
  keys.release("ArrowRight")
  expect keys.controls() == Controls { turn: :left, is_cap_open: true }
}

test "a key that repeats is still one hold, and isn't any newer" {
  var keys = Keys()
  keys.press("ArrowLeft", :left)
  keys.press("KeyD", :right)
  keys.press("ArrowLeft", :left)
  expect keys.controls().turn == :right
  keys.release("ArrowLeft")
  keys.release("KeyD")
  expect keys.controls() == Controls {}
}

test "the cap stays open until both of its keys are let go" {
  var keys = Keys()
  keys.press("Space", :cap)
  keys.press("ArrowUp", :cap)
  keys.release("Space")
  expect keys.controls().is_cap_open
}
