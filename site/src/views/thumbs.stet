// The three flying keys and the mint, as buttons for a touch screen.
import ../input
import ../mint_button
import ../rules/keys { Control }

pub view ThumbPad(has_mint: Bool) {
  <div class="thumbs">
    <ThumbButton control={:left} name="Tilt left" face="←"/>
    <ThumbButton control={:right} name="Tilt right" face="→"/>
    <MintButton has_mint={has_mint}/>
    <ThumbButton control={:cap} name="Lift the cap" face="Cap"/>
  </div>
}

view ThumbButton(control: Control, name: Str, face: Str) {
  // Having on.pointermove makes the button hear its finger lift, even if that has slid off it.
  <button
    class={control.name}
    class.held={input.keys.is_held(control)}
    aria-label={name}
    on.pointerdown={input.press("pointer {event.id}", control)}
    on.pointermove={}
    on.pointerup={input.release("pointer {event.id}")}
    on.pointercancel={input.release("pointer {event.id}")}
    on.contextmenu={event.prevent_default()}
  >
    {face}
  </button>
}

// A click would come late, and not at all while another finger is down.
view MintButton(has_mint: Bool) {
  <button
    class="mint"
    class.used={not has_mint}
    on.pointerdown={mint_button.press(event)}
    on.contextmenu={event.prevent_default()}
  >
    "Mint"
  </button>
}
