// A slider for points. The browser's own jumps to a finger that only came to scroll, and sends no
// `change` for a drag that's canceled or that ends where it began.
import ../../share/settlement { Points }

data Drag { from: Points, to: Points }

// `on.preview` follows a drag, and is given none when that's over. Only letting go chooses.
pub view Slider(label: Str, amount: Points, on.preview: Points?, on.choose: Points) {
  var drag: Drag? = none

  // A finger that hasn't moved yet may be about to scroll.
  var is_landing = false

  // A canceled slider is replaced, so that the rest of that touch can't reach it.
  var cancellations = 0

  fn finish() {
    (@drag, @is_landing) = (none, false)
    on.preview(none)
  }

  fn let_go() {
    if @drag is some(drag) and drag.to != drag.from { on.choose(drag.to) }
    finish()
  }

  // An input that heard both pointerdown and pointermove would capture the pointer from its knob.
  <div class="slider" on.pointermove={@is_landing = false}>
    <input
      key={@cancellations}
      type="range"
      min="0"
      max="100"
      aria-label={label}
      value={amount}
      on.pointerdown={@is_landing = event.touch}
      on.input={
        @drag = Drag { from: @drag?.from else amount, to: value }
        if not @is_landing { on.preview(value) }
      }
      on.change={let_go()}
      on.pointerup={let_go()}
      on.pointercancel={
        @cancellations += 1
        finish()
      }
    />
  </div>
}
