// Where a side spreads its points. Each change is saved as it's made.
import calls
import icons { Icon }
import widgets/dialog
import ../../share/settlement { Points, points_each }
import ../../share/sides { Pair, Side }
import ../../src/cases { CaseView }
import ../../src/mediation { Issue }
import ../../src/points { Line }
import ./issue_text { IssueText }
import ./scaling { scale_to_fit }
import ./slider { Slider }

pub view PointsForm(case: CaseView, side: Side) {
  live decision = calls.deciding_on(case.standing)

  // These are sliders that are held. A typed number has no such end, so it's saved at each key.
  var unfinished: List<Line> = []
  live saving = Server.points.save.pending.flat_map(call => call.args.lines)
  live shown = with_changes(case, @saving + @unfinished)
  live is_changed = @saving.any(line => with_changes(case, [line]) != case.my_points)

  // The line's space is kept, or a second click on a box's arrow would land on the next issue's.
  var opened_with_line = case.are_points_carried

  fn save(lines: List<Line>) { Server.points.save(case.standing.id, lines) }

  fn preview(issue_id: Text, amount: Points?) {
    @unfinished.retain(line => line.issue_id != issue_id)
    if amount is some(points) { @unfinished.push(Line { issue_id, points }) }
  }

  fn submit() {
    if @shown.sum() != points_each {
      fail calls.invalid("Spread exactly 100 points, and then submit.")
    }

    lines = as_lines(case.issues, @shown)
    if await dialog.confirm(
      "Submit your points?",
      detail: consequence(case, side),
      accept: "Submit them",
    ) {
      await Server.points.submit(@decision.seen, lines)
    }
  }

  if @opened_with_line {
    <div class="carried">
      if case.are_points_carried and not @is_changed {
        <p class="alert">
          "These are your points from the earlier case. Check them before you submit."
        </p>
      }
    </div>
  }

  // Housemates may share a computer, so the points are kept off the device.
  <form class="side-{side.name}" data-never-store="" on.submit={await submit()}>
    <ul class="list" aria-label="Issues">
      for i, issue in case.issues {
        <PointsRow issue={issue} names={case.names}>
          <PointsControl
            title={issue.wording.title}
            amount={@shown[i]}
            on.preview={preview(issue.id, value)}
            on.choose={save([Line { issue_id: issue.id, points: value }])}
          />
        </PointsRow>
      }
    </ul>
    <Budget total={@shown.sum()} on.scale={save(as_lines(case.issues, scale_to_fit(@shown)))}/>
  </form>
}

fn with_changes(case: CaseView, changes: [Line]) -> List<Points> {
  List.filled_by(case.issues.size, i => {
    changes.last_where(line => line.issue_id == case.issues[i].id)?.points else case.my_points[i]
  })
}

fn as_lines(issues: [Issue], given: [Points]) -> List<Line> {
  List.filled_by(issues.size, i => Line { issue_id: issues[i].id, points: given[i] })
}

fn consequence(case: CaseView, side: Side) -> Text {
  other = case.names.of(side.other())
  if case.progress.of(side.other()) is :weighing {
    "You can take them back until {other} submits. Then they're locked, and you see each other's."
  } else {
    "{other} has already submitted. So your points will be locked at once, and you'll see each other's."
  }
}

// The browser counts a control that's behind a bar as in view, and knows nothing of its title.
view PointsRow(issue: Issue, names: Pair<Text>, children: view()) {
  // A press mustn't scroll, or a drag or a second click would land somewhere else.
  var is_pressed = false

  // If they don't all fit, the last matters most.
  fn bring_into_view() {
    for part in ["row", "title", "control"] { Window.scroll_into_view("{part}-{issue.id}") }
  }

  <li
    id="row-{issue.id}"
    class="weighed"
    on.mousedown={@is_pressed = true}
    on.mouseup={@is_pressed = false}
    on.focusin={
      if not @is_pressed { bring_into_view() }
      @is_pressed = false
    }
    on.keydown={if event.key.size == 1 or event.key.starts_with("Arrow") { bring_into_view() }}
  >
    <IssueText wording={issue.wording} names={names} title_id="title-{issue.id}"/>
    <div id="control-{issue.id}">children()</div>
  </li>
}

view PointsControl(title: Str, amount: Points, on.preview: Points?, on.choose: Points) {
  var typed: Text? = none

  <div class="control">
    <Slider
      label="How much {title} matters"
      amount={amount}
      on.preview={on.preview(value)}
      on.choose={on.choose(value)}
    />
    <input
      type="number"
      min="0"
      max="100"
      aria-label="Points for {title}"
      value={box_text(amount, @typed)}
      on.input={
        @typed = value
        on.choose(nearest_points(value))
      }
      on.change={@typed = none}
    />
  </div>
}

// What was typed, such as a blank for 0, stays only for as long as it stands for the amount.
fn box_text(amount: Points, typed: Text?) -> Text {
  if typed is some(text) and nearest_points(text) == amount { text } else { "{amount}" }
}

// A field that's been cleared counts as 0, and one that's over 100 as 100.
fn nearest_points(text: Str) -> Points { (text.to_float() else 0.0).to_int_clamped(0, points_each) }

expect ["", "-3", "7", "250"].map(nearest_points) == [0, 0, 7, 100]

view Budget(total: Int, on.scale) {
  live left = points_each - total

  <div class="budget" class.over={@left < 0}>
    <div class="gauge">
      <output>
        if @left > 0 {
          "{@left.with_noun("point", "points")} left"
        } else if @left < 0 {
          "{(-@left).with_noun("point", "points")} too many"
        } else {
          "All 100 points spread"
        }
      </output>
      <div class="bar"><div style.width="{min(total, points_each)}%"></div></div>
    </div>
    <button type="button" disabled={@left == 0 or total == 0} on.click={on.scale()}>
      "Scale to 100"
    </button>
    <button class="primary">
      <Icon name={icons.lock}/>"Submit my points"
    </button>
  </div>
}

pub view TakeBackButton(case_id: Str) {
  <button on.click={await Server.points.take_back(case_id)}>
    <Icon name={icons.undo_2}/>"Take my points back"
  </button>
}
