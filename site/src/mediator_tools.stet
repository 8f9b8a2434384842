// The buttons by which a mediator runs a case.
import calls
import icons { Icon }
import router
import widgets/dialog
import ../../src/cases { CaseView }
import ../../src/decisions
import ./details_forms { DetailsEditor }

pub view MediatorTools(case: CaseView) {
  live decision = calls.deciding_on(case.standing)
  var is_editing = false

  fn send() {
    people = case.details.sides
    detail = "It goes to {people.first.email} and {people.second.email}. Check those addresses, since they can't be changed afterward."
    if await dialog.confirm("Send the list to both sides?", detail: detail, accept: "Send it") {
      await Server.decisions.send(@decision.seen)
    }
  }

  fn delete() {
    if await dialog.confirm(
      "Delete this draft?",
      detail: "Nobody else has seen it.",
      accept: "Delete it",
      is_destructive: true,
    ) {
      await Server.decisions.delete(@decision.seen)
      router.replace("/")
    }
  }

  fn revise() {
    detail =
      "Both sides will have to submit again. Their points are kept for the issues that remain."
    if await dialog.confirm(
      "Take the list back for changes?",
      detail: detail,
      accept: "Take it back",
    ) {
      await Server.decisions.revise(@decision.seen)
    }
  }

  fn close() {
    detail = "It will end with no agreement, and can't be reopened."
    if await dialog.confirm(
      "Close this case?",
      detail: detail,
      accept: "Close it",
      is_destructive: true,
    ) {
      await Server.decisions.close(@decision.seen)
    }
  }

  fn start_again() {
    id = await Server.decisions.start_again(case.standing.id)
    router.push("/cases/{id}")
  }

  <div class="row screen-only">
    if case.allowed.has(:write) {
      <button class="ghost" on.click={@is_editing = true}>
        <Icon name={icons.pencil}/>"Edit details"
      </button>
    }
    if case.allowed.has(:revise) {
      <button class="ghost" on.click={await revise()}>
        <Icon name={icons.pencil}/>"Change the list"
      </button>
    }
    if case.allowed.has(:delete) {
      <button class="ghost" on.click={await delete()}>
        <Icon name={icons.trash}/>"Delete draft"
      </button>
    }
    if case.allowed.has(:close) {
      <button class="ghost" on.click={await close()}>
        <Icon name={icons.archive}/>"Close case"
      </button>
    }
    if case.allowed.has(:start_again) {
      <button on.click={await start_again()}>
        <Icon name={icons.rotate_ccw}/>"Start again with this list"
      </button>
    }
    if case.allowed.has(:send) {
      <button class="primary" on.click={await send()}>
        <Icon name={icons.send}/>"Send the list"
      </button>
    }
  </div>
  if @is_editing {
    <DetailsEditor case={case} on.close={@is_editing = false}/>
  }
}
