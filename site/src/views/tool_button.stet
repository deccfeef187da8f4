// A button that also takes a tap while other fingers are down, when a browser sends no click.
import browser

// A fingertip may roll this many pixels off the button before it lifts.
const leeway = 10.0

pub view ToolButton(on.press, children: view(), ...button) {
  // A finger on its own is left to click, since Stet then drops the rest of a double tap.
  var is_alone = true

  fn hear_fingers(button: HTMLElement) {
    document.on_touchstart(landed => @is_alone = landed.touches.size == 1)
    button.on_touchend(lifted => {
      if @is_alone or not lifted.changed_touches.any(touch => is_over(touch, button)) { return }

      // If a click did come, it would press this again, or whatever has come up under the finger.
      lifted.prevent_default()
      on.press()
    })
  }

  <button on.click={on.press()} on.mount={hear_fingers(element)} ...>children()</button>
}

fn is_over(touch: Touch, button: HTMLElement) -> Bool {
  box = button.get_bounding_client_rect()
  box.left - leeway <= touch.client_x <= box.right + leeway
    and box.top - leeway <= touch.client_y <= box.bottom + leeway
}
