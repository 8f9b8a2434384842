// The bar under the points form, which has the running total and the form's buttons.
import icons { Icon }
import ../../share/settlement { points_each }

pub view TotalBar(total: Int, on.scale) {
  live left = points_each - total

  <div class="total-bar" class.over={@left < 0}>
    <div class="gauge">
      <output>
        if @left > 0 {
          "{@left.with_noun("point", "points")} left"
        } else if @left < 0 {
          "{(-@left).with_noun("point", "points")} too many"
        } else {
          "All 100 points spread"
        }
      </output>
      <div class="bar"><div style.width="{min(total, points_each)}%"></div></div>
    </div>
    <button type="button" disabled={@left == 0 or total == 0} on.click={on.scale()}>
      "Scale to 100"
    </button>
    <button class="primary">
      <Icon name={icons.lock}/>"Submit my points"
    </button>
  </div>
}
