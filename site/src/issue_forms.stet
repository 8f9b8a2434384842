// The forms that add an issue and reword one.
import editing { Draft }
import icons { Icon }
import widgets/dialog
import ../../share/sides { have_changed_sides }
import ../../src/cases { CaseView }
import ../../src/issues
import ../../src/mediation { Issue, Wording }
import ./layout { Field, LongField }

pub view NewIssueForm(case: CaseView) {
  var draft = Draft<Wording>.blank()

  <form
    class="card"
    edits={edit @draft}
    key={case.standing.id}
    on.submit={
      await Server.issues.add(case.standing.id, form)
      form.reset()
    }
  >
    <hgroup>
      <h2>"Add an issue"</h2>
      <p>"A title is enough, but the rest tells both sides what their points would buy."</p>
    </hgroup>
    <WordingFields wording={edit @draft} case={case}/>
    <footer><button><Icon name={icons.plus}/>"Add to the list"</button></footer>
  </form>
}

pub view IssueEditor(case: CaseView, issue: Issue, on.close) {
  var draft = Draft.of(issue.wording)

  <dialog.Dialog aria-label="Edit this issue" class="form-page" on.close={on.close()}>
    <form
      edits={edit @draft}
      key={issue.id}
      on.submit={
        await Server.issues.reword(case.standing.id, issue.id, form)
        on.close()
      }
    >
      <h2>"Edit this issue"</h2>
      <WordingFields wording={edit @draft} case={case} saved={issue.wording}/>
      <footer>
        <button class="primary">"Save"</button>
        <button type="button" on.click={on.close()}>"Cancel"</button>
      </footer>
    </form>
  </dialog.Dialog>
}

// `saved` is the wording that the draft follows, or none for a new issue.
view WordingFields(edit wording: Draft<Wording>, case: CaseView, saved: Wording? = none) {
  var last_keys = case.name_keys

  // When the names change sides, the server swaps the saved wants. If those differ, the form sees
  // the saved wording change, and by itself takes that in or asks what to keep. So the fields
  // mustn't be swapped a second time here.
  live form_sees_swap = saved?.wants.first != saved?.wants.second

  // If they're the same, or nothing is saved yet, the form sees no change. So this moves what's
  // been typed, to keep it with its name.
  task follow_names {
    restart on case.name_keys

    if have_changed_sides(@last_keys, case.name_keys) and not @form_sees_swap {
      (first, second) = (@wording.wants.first.text(), @wording.wants.second.text())
      editing.enter(edit @wording.wants.first, second)
      editing.enter(edit @wording.wants.second, first)
    }

    @last_keys = case.name_keys
  }

  <Field label="Issue" value={edit @wording.title} required autocomplete="off"/>
  <div class="two-sides">
    <div class="side-panel side-first">
      <LongField label="What {case.names.first} wants" value={edit @wording.wants.first}/>
    </div>
    <div class="side-panel side-second">
      <LongField label="What {case.names.second} wants" value={edit @wording.wants.second}/>
    </div>
  </div>
  <Field
    label="If it has to be shared"
    placeholder="Take turns, or split the money"
    value={edit @wording.if_shared}
    autocomplete="off"
  />
}
