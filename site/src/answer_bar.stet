// Where a side accepts or declines the settlement.
import calls { Seen }
import icons { Icon }
import widgets/dialog
import ../../share/sides { Side }
import ../../src/answers
import ../../src/cases { CaseView }
import ./layout { LongField }
import ./terms_card { CurrentTerms }
import ./terms_text { no_terms, note_of, sentence, shared_title }

pub view AnswerBar(case: CaseView, side: Side) {
  live other = case.names.of(side.other())
  var is_declining = false

  fn accept() {
    // allow(unchecked-edit): The question repeats just these terms, and any newer are refused.
    seen = Seen.of(case.offer)
    detail = "{commitment(case)} It's an agreement once you and {@other} have both accepted."
    if await dialog.confirm("Accept this settlement?", detail: detail, accept: "Accept it") {
      await Server.answers.accept(seen)
    }
  }

  <div class="card row screen-only">
    <h2>"Can you live with this?"</h2>
    <div class="row end">
      <button on.click={@is_declining = true}>"Decline"</button>
      <button class="primary" on.click={await accept()}>
        <Icon name={icons.handshake}/>"Accept"
      </button>
    </div>
  </div>
  if @is_declining {
    <DeclineDialog case={case} other={@other} on.close={@is_declining = false}/>
  }
}

fn commitment(case: CaseView) -> Text {
  title = shared_title(case) else return "Your answer is final."
  finality = "Your answer is final, unless someone else proposes new terms first."
  made = case.proposals.last() else return "{no_terms(title)}\n\n{finality}"
  var terms: Text =
    "You accept these terms too: {sentence(made.terms, made.parts, title, case.names)}"
  if note_of(made.terms) is some(note) { terms.add("\n{note}") }
  "{terms}\n\n{finality}"
}

view DeclineDialog(case: CaseView, other: Str, on.close) {
  live decision = calls.deciding_on(case.offer)

  <dialog.Dialog aria-label="Decline this settlement?" on.close={on.close()}>
    <form on.submit={await Server.answers.decline(@decision.seen, form)}>
      <hgroup>
        <h2>"Decline this settlement?"</h2>
        <p>"That ends this case with no agreement on any issue, and can't be undone."</p>
      </hgroup>
      if shared_title(case) is some(title) { <CurrentTerms case={case} title={title}/> }
      <LongField label="Tell {other} and {case.mediator.name} why (optional)" name="reason"/>
      <footer>
        <button class="danger">"Decline it"</button>
        <button type="button" on.click={on.close()}>"Cancel"</button>
      </footer>
    </form>
  </dialog.Dialog>
}
