// Where a side spreads its points. A typed number is saved at each key, and a slider when it's let
// go.
import calls
import widgets/dialog
import ../../share/settlement { Points, points_each }
import ../../share/sides { Side }
import ../../src/cases { CaseView }
import ../../src/mediation { Issue }
import ../../src/points { Line }
import ./number_box { NumberBox }
import ./points_row { PointsRow }
import ./scaling { scale_to_fit }
import ./slider { Slider }
import ./total_bar { TotalBar }

pub view PointsForm(case: CaseView, side: Side) {
  live decision = calls.deciding_on(case.standing)

  // Where the sliders that are being held have got to. These are shown, but not saved.
  var held: List<Line> = []
  live saving = Server.points.save.pending.flat_map(call => call.args.lines)
  live shown = with_changes(case, @saving + @held)
  live is_changed = @saving.any(line => with_changes(case, [line]) != case.my_points)

  // The line's space is kept, or a second click on a box's arrow would land on the next issue's.
  var opened_with_line = case.are_points_carried

  fn save(lines: List<Line>) { Server.points.save(case.standing.id, lines) }

  fn choose(issue_id: Text, points: Points) { save([Line { issue_id, points }]) }

  fn preview(issue_id: Text, amount: Points?) {
    @held.retain(line => line.issue_id != issue_id)
    if amount is some(points) { @held.push(Line { issue_id, points }) }
  }

  fn submit() {
    if @shown.sum() != points_each {
      fail calls.invalid("Spread exactly 100 points, and then submit.")
    }

    lines = as_lines(case.issues, @shown)
    if await dialog.confirm(
      "Submit your points?",
      detail: consequence(case, side),
      accept: "Submit them",
    ) {
      await Server.points.submit(@decision.seen, lines)
    }
  }

  if @opened_with_line {
    <div class="carried">
      if case.are_points_carried and not @is_changed {
        <p class="alert">
          "These are your points from the earlier case. Check them before you submit."
        </p>
      }
    </div>
  }

  // Housemates may share a computer, so the points are kept off the device.
  <form class="side-{side.name}" data-never-store="" on.submit={await submit()}>
    <ul class="list" aria-label="Issues">
      for i, issue in case.issues {
        <PointsRow issue={issue} names={case.names}>
          <Slider
            label="How much {issue.wording.title} matters"
            amount={@shown[i]}
            on.preview={preview(issue.id, value)}
            on.choose={choose(issue.id, value)}
          />
          <NumberBox
            label="Points for {issue.wording.title}"
            amount={@shown[i]}
            on.choose={choose(issue.id, value)}
          />
        </PointsRow>
      }
    </ul>
    <TotalBar total={@shown.sum()} on.scale={save(as_lines(case.issues, scale_to_fit(@shown)))}/>
  </form>
}

fn with_changes(case: CaseView, changes: [Line]) -> List<Points> {
  List.filled_by(case.issues.size, i => {
    changes.last_where(line => line.issue_id == case.issues[i].id)?.points else case.my_points[i]
  })
}

fn as_lines(issues: [Issue], given: [Points]) -> List<Line> {
  List.filled_by(issues.size, i => Line { issue_id: issues[i].id, points: given[i] })
}

fn consequence(case: CaseView, side: Side) -> Text {
  other = case.names.of(side.other())
  if case.progress.of(side.other()) is :weighing {
    "You can take them back until {other} submits. Then they're locked, and you see each other's."
  } else {
    "{other} has already submitted. So your points will be locked at once, and you'll see each other's."
  }
}
