// The forms for what a case is about and who is in it.
import editing { Draft }
import router
import widgets/dialog
import ../../src/cases { CaseView }
import ../../src/mediation { Details }
import ./layout { Field, LongField, MainLayout }

view NewCase() at "/cases/new" in MainLayout {
  var draft = Draft<Details>.blank()

  <title>"Mediate a case"</title>
  <div class="stack form-page">
    <hgroup>
      <h1>"Mediate a case"</h1>
      <p>
        "Say who disagrees, and then write their list. They won't hear of it until you send it."
      </p>
    </hgroup>
    <form
      class="card"
      edits={edit @draft}
      key={1}
      on.submit={
        id = await Server.cases.create(form)
        router.push("/cases/{id}")
      }
    >
      <DetailsFields details={edit @draft}/>
      <footer><button class="primary">"Start the list"</button></footer>
    </form>
  </div>
}

pub view DetailsEditor(case: CaseView, on.close) {
  var draft = Draft.of(case.details)

  <dialog.Dialog aria-label="Edit the details" class="form-page" on.close={on.close()}>
    <form
      edits={edit @draft}
      key={case.standing.id}
      on.submit={
        await Server.cases.describe(case.standing.id, form)
        on.close()
      }
    >
      <h2>"Edit the details"</h2>
      <DetailsFields details={edit @draft} has_fixed_sides={case.standing.stage is not :draft}/>
      <footer>
        <button class="primary">"Save"</button>
        <button type="button" on.click={on.close()}>"Cancel"</button>
      </footer>
    </form>
  </dialog.Dialog>
}

view DetailsFields(edit details: Draft<Details>, has_fixed_sides: Bool = false) {
  <Field
    label="What's it about?"
    placeholder="Winding up the bakery"
    value={edit @details.title}
    required
  />
  <div class="two-sides" hidden={has_fixed_sides}>
    <div class="stack side-panel side-first">
      <Field
        label="First side's name"
        value={edit @details.sides.first.name}
        required
        autocomplete="off"
      />
      <Field
        label="First side's email"
        type="email"
        value={edit @details.sides.first.email}
        required
        autocomplete="off"
      />
    </div>
    <div class="stack side-panel side-second">
      <Field
        label="Second side's name"
        value={edit @details.sides.second.name}
        required
        autocomplete="off"
      />
      <Field
        label="Second side's email"
        type="email"
        value={edit @details.sides.second.email}
        required
        autocomplete="off"
      />
    </div>
  </div>
  <LongField label="Background for both sides (optional)" value={edit @details.background}/>
}
