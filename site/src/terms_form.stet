// The form that proposes terms for the shared issue.
import calls
import editing { Draft }
import widgets/dialog
import ../../share/sides { Side }
import ../../share/terms { Money, Terms }
import ../../src/cases { CaseView }
import ../../src/proposals
import ./layout { DialogHeading, Field, LongField }
import ./terms_text { CurrentTerms, Sum }

// `title` is the shared issue's.
pub view TermsForm(case: CaseView, title: Str, on.close) {
  live decision = calls.deciding_on(case.offer)

  // A var doesn't follow the case, so someone else's proposal can't change the fields.
  var start: Terms? = case.proposals.last()?.terms
  var draft = Draft<Terms>.blank().preset((edit new) => if @start is some(terms) { new.set(terms) })

  <dialog.Dialog aria-label="Propose terms" class="form-page" on.close={on.close()}>
    <form
      edits={edit @draft}
      key={case.standing.id}
      on.submit={
        await Server.proposals.add(@decision.seen, form)
        on.close()
      }
    >
      <DialogHeading>"Propose terms for “{title}”"</DialogHeading>
      if not case.proposals.is_empty() {
        <div>
          <small class="muted">"They'll replace these:"</small>
          <CurrentTerms case={case} title={title}/>
        </div>
      }
      <div>
        <label>
          "Kind of terms"
          <select value={edit @draft} required>
            <option value="">"Choose one"</option>
            <option value="buy_out">"A buy-out"</option>
            <option value="split">"A split of money"</option>
            <option value="turns">"Turns"</option>
            <option value="words">"Words"</option>
          </select>
        </label>
      </div>
      <TermsFields terms={edit @draft} case={case}/>
      <Parts terms={@draft.value()} case={case}/>
      <p class="alert">{warning(case)}</p>
      <footer>
        <button class="primary">"Propose them"</button>
        <button
          type="button"
          on.click={
            form.reset()
            on.close()
          }
        >
          "Cancel"
        </button>
      </footer>
    </form>
  </dialog.Dialog>
}

view TermsFields(edit terms: Draft<Terms>, case: CaseView) {
  if @terms.buy_out.is_on() {
    <div>
      <label>
        "Who keeps it"
        <select value={edit @terms.buy_out.keeper} required>
          <option value="">"Choose a side"</option>
          for side in Side.all { <option value={side.name}>{case.names.of(side)}</option> }
        </select>
      </label>
    </div>
    <MoneyFields label="Value of all of it" money={edit @terms.buy_out.value}/>
    <LongField label="Note (optional)" value={edit @terms.buy_out.note}/>
  } else if @terms.split.is_on() {
    <MoneyFields label="Sum to divide" money={edit @terms.split.sum}/>
    <LongField label="Note (optional)" value={edit @terms.split.note}/>
  } else if @terms.turns.is_on() {
    <Field label="Days in each period" inputmode="numeric" value={edit @terms.turns.days}/>
    <LongField label="Note (optional)" value={edit @terms.turns.note}/>
  } else if @terms.words.is_on() {
    <LongField label="The terms" value={edit @terms.words}/>
  }
}

view MoneyFields(label: Str, edit money: Draft<Money>) {
  <div class="two-sides">
    <Field label="Currency" placeholder="€ or USD" value={edit @money.currency}/>
    <Field label={label} placeholder="1200.50" autocomplete="off" value={edit @money.amount}/>
  </div>
}

// Shows what each side's part would be, once the form has enough to say.
view Parts(terms: Terms?, case: CaseView) {
  typed = terms else return
  parts = typed.parts(case.settlement else return) else return

  <div class="two-sides parts" role="status">
    for side in Side.all {
      <p class="side-panel side-{side.name}">
        "{case.names.of(side)}'s part: "
        <strong class="side-name"><Part terms={typed} part={parts.of(side)}/></strong>
        if typed is :buy_out(buy_out) and buy_out.keeper != side {
          ", paid by {case.names.of(buy_out.keeper)}"
        }
      </p>
    }
  </div>
}

view Part(terms: Terms, part: Int) {
  if terms.money() is some(money) {
    <Sum money={money} hundredths={part}/>
  } else {
    "{part.with_noun("day", "days")}"
  }
}

// A side may accept just before this is sent, so there's a warning even if neither has yet.
fn warning(case: CaseView) -> Text {
  whose: Text = match Side.all.first_where(side => case.progress.of(side) is :accepted) {
    some(side) => "{case.names.of(side)} has accepted. That acceptance"
    none => "Any earlier acceptance"
  }

  "{whose} will lapse, and both sides will have to answer these terms. Proposing isn't accepting."
}
