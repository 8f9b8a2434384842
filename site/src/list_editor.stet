// The list while its mediator is writing it.
import calls
import icons { Icon }
import extra/sortable { Sortable }
import widgets/dialog
import ../../src/cases { CaseView }
import ../../src/issues
import ../../src/mediation { Issue }
import ./issue_forms { IssueEditor, NewIssueForm }
import ./issue_text { IssueText }

pub view ListEditor(case: CaseView) {
  var editing_id: Text? = none

  // A row stays where it was dropped while that's being saved.
  var unsaved_move: sortable.Move<Text>? = none
  live shown = after_move(case.issues, if save_move.running { @unsaved_move } else { none })

  action save_move(move: sortable.Move<Text>) {
    queue if running

    @unsaved_move = move
    await Server.issues.move(case.standing.id, move.id, move.before)
  }

  if case.issues.is_empty() {
    <p class="empty">"The list is empty. Add each thing that they disagree about."</p>
  } else {
    <Sortable
      items={@shown}
      id={issue => issue.id}
      name={issue => "{issue.wording.title}"}
      label="Issues"
      by_handle_only
      on.move={save_move(value)}
    >
      view row(issue) {
        <EditableIssue case={case} issue={issue} on.edit={@editing_id = issue.id}/>
      }
    </Sortable>
  }
  <NewIssueForm case={case}/>
  if case.issues.first_where(issue => @editing_id == issue.id) is some(issue) {
    <IssueEditor case={case} issue={issue} on.close={@editing_id = none}/>
  }
}

fn after_move(list: [Issue], move: sortable.Move<Text>?) -> List<Issue> {
  var moved: List<Issue> = copy list
  if move is some(made) { made.apply(edit moved, issue => issue.id) }
  moved
}

view EditableIssue(case: CaseView, issue: Issue, on.edit) {
  live decision = calls.deciding_on(issue)
  live title = issue.wording.title

  <div class="editable-issue">
    <IssueText wording={issue.wording} names={case.names}/>
    <button class="ghost icon" aria-label="Edit {@title}" on.click={on.edit()}>
      <Icon name={icons.pencil}/>
    </button>
    <button
      class="ghost icon"
      aria-label="Remove {@title}"
      on.click={
        if await dialog.confirm("Remove “{@title}”?", accept: "Remove it", is_destructive: true) {
          await Server.issues.remove(case.standing.id, @decision.seen)
        }
      }
    >
      <Icon name={icons.trash}/>
    </button>
  </div>
}
