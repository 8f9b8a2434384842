// One issue in the points form, beside its controls. It scrolls itself into view when a key reaches
// or changes them, since the browser counts a control that's behind a bar as in view, and knows
// nothing of its title.
import ../../share/sides { Pair }
import ../../src/mediation { Issue }
import ./issue_text { IssueText }

pub view PointsRow(issue: Issue, names: Pair<Text>, children: view()) {
  // A press mustn't scroll, or a drag or a second click would land somewhere else.
  var is_pressed = false

  // If they don't all fit, the last matters most.
  fn bring_into_view() {
    for part in ["row", "title", "control"] { Window.scroll_into_view("{part}-{issue.id}") }
  }

  <li
    id="row-{issue.id}"
    class="points-row"
    on.mousedown={@is_pressed = true}
    on.mouseup={@is_pressed = false}
    on.focusin={
      if not @is_pressed { bring_into_view() }
      @is_pressed = false
    }
    on.keydown={if event.key.size == 1 or event.key.starts_with("Arrow") { bring_into_view() }}
  >
    <IssueText wording={issue.wording} names={names} title_id="title-{issue.id}"/>
    <div id="control-{issue.id}" class="controls">children()</div>
  </li>
}
