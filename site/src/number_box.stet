// A box for typing points. Typing has no end as a drag does, so each key chooses a number.
import ../../share/settlement { Points, points_each }

pub view NumberBox(label: Str, amount: Points, on.choose: Points) {
  var typed: Text? = none

  <input
    type="number"
    min="0"
    max="100"
    aria-label={label}
    value={box_text(amount, @typed)}
    on.input={
      @typed = value
      on.choose(nearest_points(value))
    }
    on.change={@typed = none}
  />
}

// What was typed, such as a blank for 0, stays only for as long as it stands for the amount.
fn box_text(amount: Points, typed: Text?) -> Text {
  if typed is some(text) and nearest_points(text) == amount { text } else { "{amount}" }
}

// A field that's been cleared counts as 0, and one that's over 100 as 100.
fn nearest_points(text: Str) -> Points { (text.to_float() else 0.0).to_int_clamped(0, points_each) }

expect ["", "-3", "7", "250"].map(nearest_points) == [0, 0, 7, 100]
