// The forms that add an issue and reword one.
import editing { Draft }
import icons { Icon }
import widgets/dialog
import ../../share/sides { Pair }
import ../../src/cases { CaseView }
import ../../src/issues
import ../../src/mediation { Issue, Wording }
import ./layout { Field, LongField }

pub view NewIssueForm(case: CaseView) {
  var draft = Draft<Wording>.blank()

  <form
    class="card"
    edits={edit @draft}
    key={case.standing.id}
    on.submit={
      await Server.issues.add(case.standing.id, form)
      form.reset()
    }
  >
    <hgroup>
      <h2>"Add an issue"</h2>
      <p>"A title is enough, but the rest tells both sides what their points would buy."</p>
    </hgroup>
    <WordingFields wording={edit @draft} names={case.names}/>
    <footer><button><Icon name={icons.plus}/>"Add to the list"</button></footer>
  </form>
}

pub view IssueEditor(case: CaseView, issue: Issue, on.close) {
  var draft = Draft.of(issue.wording)

  <dialog.Dialog aria-label="Edit this issue" class="form-page" on.close={on.close()}>
    <form
      edits={edit @draft}
      key={issue.id}
      on.submit={
        await Server.issues.reword(case.standing.id, issue.id, form)
        on.close()
      }
    >
      <h2>"Edit this issue"</h2>
      <WordingFields wording={edit @draft} names={case.names}/>
      <footer>
        <button class="primary">"Save"</button>
        <button type="button" on.click={on.close()}>"Cancel"</button>
      </footer>
    </form>
  </dialog.Dialog>
}

view WordingFields(edit wording: Draft<Wording>, names: Pair<Text>) {
  <Field label="Issue" value={edit @wording.title} required autocomplete="off"/>
  <div class="two-sides">
    <div class="side-panel side-first">
      <LongField label="What {names.first} wants" value={edit @wording.wants.first}/>
    </div>
    <div class="side-panel side-second">
      <LongField label="What {names.second} wants" value={edit @wording.wants.second}/>
    </div>
  </div>
  <Field
    label="If it has to be shared"
    placeholder="Take turns, or split the money"
    value={edit @wording.if_shared}
    autocomplete="off"
  />
}
