// Where a side accepts or declines the settlement.
import calls { Seen }
import icons { Icon }
import widgets/dialog
import ../../share/sides { Side }
import ../../src/answers
import ../../src/cases { CaseView, Offer }
import ./layout { DialogHeading, LongField }
import ./terms_text { CurrentTerms, shared_title }

pub view AnswerBar(case: CaseView, side: Side) {
  live other = case.names.of(side.other())
  var is_declining = false

  // The question repeats the terms as they were when it was asked.
  var confirming: CaseView? = none

  action accept(offer: Offer) {
    skip if running

    @confirming = none

    // allow(unchecked-edit): The question repeated just these terms, and any newer are refused.
    await Server.answers.accept(Seen.of(offer))
  }

  <div class="card row screen-only">
    <h2>"Can you live with this?"</h2>
    <div class="row end">
      <button on.click={@is_declining = true}>"Decline"</button>
      <button
        class="primary"
        aria-busy={accept.running}
        on.click={if not accept.running { @confirming = case }}
      >
        <Icon name={icons.handshake}/>"Accept"
      </button>
    </div>
  </div>
  if @confirming is some(shown) {
    <AcceptDialog
      case={shown}
      other={@other}
      on.accept={accept(shown.offer)}
      on.close={@confirming = none}
    />
  }
  if @is_declining {
    <DeclineDialog case={case} other={@other} on.close={@is_declining = false}/>
  }
}

view AcceptDialog(case: CaseView, other: Str, on.accept, on.close) {
  live agreement = "It's an agreement once you and {other} have both accepted."

  <dialog.AlertDialog aria-label="Accept this settlement?" on.close={on.close()}>
    <form on.submit={on.accept()}>
      <DialogHeading>"Accept this settlement?"</DialogHeading>
      if shared_title(case) is some(title) {
        <div>
          if not case.proposals.is_empty() {
            <small class="muted">"You accept these terms too:"</small>
          }
          <CurrentTerms case={case} title={title}/>
        </div>
        <p class="muted">
          "Your answer is final, unless someone else proposes new terms first. {@agreement}"
        </p>
      } else {
        <p class="muted">"Your answer is final. {@agreement}"</p>
      }
      <footer>
        <button class="primary">"Accept it"</button>
        <button type="button" on.click={on.close()}>"Cancel"</button>
      </footer>
    </form>
  </dialog.AlertDialog>
}

view DeclineDialog(case: CaseView, other: Str, on.close) {
  live decision = calls.deciding_on(case.offer)

  <dialog.Dialog aria-label="Decline this settlement?" on.close={on.close()}>
    <form on.submit={await Server.answers.decline(@decision.seen, form)}>
      <hgroup>
        <DialogHeading>"Decline this settlement?"</DialogHeading>
        <p>"That ends this case with no agreement on any issue, and can't be undone."</p>
      </hgroup>
      if shared_title(case) is some(title) { <CurrentTerms case={case} title={title}/> }
      <LongField label="Tell {other} and {case.mediator.name} why (optional)" name="reason"/>
      <footer>
        <button class="danger">"Decline it"</button>
        <button type="button" on.click={on.close()}>"Cancel"</button>
      </footer>
    </form>
  </dialog.Dialog>
}
