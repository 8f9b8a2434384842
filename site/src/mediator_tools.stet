// The buttons by which a mediator runs a case.
import calls
import icons { Icon }
import router
import widgets/dialog
import ../../src/cases { CaseView }
import ./details_forms { DetailsEditor }

pub view MediatorTools(case: CaseView) {
  live decision = calls.deciding_on(case.standing)
  var is_editing = false

  fn delete() {
    if await dialog.confirm(
      "Delete this draft?",
      detail: "Nobody else has seen it.",
      accept: "Delete it",
      is_destructive: true,
    ) {
      await Server.cases.delete(@decision.seen)
      router.replace("/")
    }
  }

  <div class="row">
    <button class="ghost" on.click={@is_editing = true}>
      <Icon name={icons.pencil}/>"Edit details"
    </button>
    <button class="ghost" on.click={await delete()}>
      <Icon name={icons.trash}/>"Delete draft"
    </button>
  </div>
  if @is_editing {
    <DetailsEditor case={case} on.close={@is_editing = false}/>
  }
}
