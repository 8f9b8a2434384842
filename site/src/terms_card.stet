// The terms for the shared issue, and the proposals that came before them.
import icons { Icon }
import locale
import ../../src/cases { CaseView }
import ../../src/mediation { Proposal, Stage }
import ./terms_form { TermsForm }
import ./terms_text { Sentence, no_terms, own_words }

// `title` is the shared issue's.
pub view TermsCard(case: CaseView, title: Str) {
  var is_proposing = false

  <div class="card stack terms-card">
    <h3>{heading(case.standing.stage, case.proposals.is_empty())}</h3>
    <CurrentTerms case={case} title={title}/>
    if case.proposals.size > 1 {
      <details class="screen-only">
        <summary>"Earlier proposals"</summary>
        <ol class="earlier">
          for i, made in case.proposals[..case.proposals.size - 1].reversed() key i {
            <li><TermsText made={made} case={case} title={title}/></li>
          }
        </ol>
      </details>
    }
    if case.allowed.has(:propose) {
      <div class="screen-only">
        <button on.click={@is_proposing = true}><Icon name={icons.pencil}/>"Propose terms"</button>
      </div>
    } else if case.standing.stage is :proposed and case.proposal_refusal is some(reason) {
      <small class="muted screen-only refusal">{reason}</small>
    }
  </div>
  if @is_proposing {
    <TermsForm case={case} title={title} on.close={@is_proposing = false}/>
  }
}

table heading(stage: Stage, has_none: Bool) -> Str {
  _         | true => "Terms"
  :agreed   | _    => "Agreed terms"
  :proposed | _    => "Proposed terms"
  _         | _    => "Terms that weren't agreed"
}

pub view CurrentTerms(case: CaseView, title: Str) {
  <div class="current-terms">
    if case.proposals.last() is some(made) {
      <TermsText made={made} case={case} title={title}/>
    } else {
      <p>{no_terms(title)}</p>
    }
  </div>
}

view TermsText(made: Proposal, case: CaseView, title: Str) {
  live maker = if made.role is :side(side) { case.names.of(side) } else { case.mediator.name }
  live manner = if made.terms is :words(_) { ", in their own words," } else { "" }

  <Sentence made={made} title={title} names={case.names}/>

  // Otherwise what was typed could pass for a sentence whose figures the app had worked out.
  if own_words(made.terms) is some(text) {
    <figure>
      <figcaption>
        if made.terms is :words(_) {
          "These terms are {@maker}'s own words:"
        } else {
          "Note, in {@maker}'s own words:"
        }
      </figcaption>
      <blockquote><p class="typed">{text}</p></blockquote>
    </figure>
  }
  <small class="muted">"Proposed by {@maker}{@manner} on {locale.date_time(made.at)}"</small>
}
