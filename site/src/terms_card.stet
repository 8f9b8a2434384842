// The terms for the shared issue, and the proposals that came before them.
import icons { Icon }
import ../../src/cases { CaseView }
import ../../src/mediation { Stage }
import ./terms_form { TermsForm }
import ./terms_text { CurrentTerms, TermsText }

// `title` is the shared issue's.
pub view TermsCard(case: CaseView, title: Str) {
  var is_proposing = false

  <div class="card stack terms-card">
    <h3>{heading(case.standing.stage, case.proposals.is_empty())}</h3>
    <CurrentTerms case={case} title={title}/>
    if case.proposals.size > 1 {
      <details class="screen-only">
        <summary>"Earlier proposals"</summary>
        <ol class="earlier">
          for i, made in case.proposals[..case.proposals.size - 1].reversed() key i {
            <li><TermsText made={made} case={case} title={title}/></li>
          }
        </ol>
      </details>
    }
    if case.allowed.has(:propose) {
      <div class="screen-only">
        <button on.click={@is_proposing = true}><Icon name={icons.pencil}/>"Propose terms"</button>
      </div>
    } else if case.standing.stage is :proposed and case.proposal_refusal is some(reason) {
      <small class="muted screen-only refusal">{reason}</small>
    }
  </div>
  if @is_proposing {
    <TermsForm case={case} title={title} on.close={@is_proposing = false}/>
  }
}

table heading(stage: Stage, has_none: Bool) -> Str {
  _         | true => "Terms"
  :agreed   | _    => "Agreed terms"
  :proposed | _    => "Proposed terms"
  _         | _    => "Terms that weren't agreed"
}
