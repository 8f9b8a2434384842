// One case, as its mediator or one of its sides sees it.
import icons { Icon }
import ../../share/actions { Action, repeat_refusal }
import ../../share/sides { Side }
import ../../src/cases { CaseView }
import ../../src/history
import ./answer_bar { AnswerBar }
import ./case_sidebar { Sidebar }
import ./issue_list { IssueList }
import ./layout { MainLayout }
import ./list_editor { ListEditor }
import ./mediator_tools { MediatorTools }
import ./points_form { PointsForm }
import ./settlement_tabs { SettlementTabs, SettlementView }
import ./situation { Situation }
import ./take_back_button { TakeBackButton }
import ./terms_card { TermsCard }
import ./terms_text { shared_title }

view CaseScreen(id: Text) at "/cases/{id}" in MainLayout {
  live case = await Server.cases.one(id)
  live entries = await Server.history.recent(id)

  <title>{@case.details.title}</title>
  <header>
    <hgroup>
      <h1>{@case.details.title}</h1>
      <p class="typed">{@case.details.background}</p>
    </hgroup>
    if @case.standing.stage is :agreed {
      <button class="screen-only" on.click={Window.print()}>
        <Icon name={icons.printer}/>"Print the agreement"
      </button>
    } else if @case.role is :mediator {
      <MediatorTools case={@case}/>
    }
  </header>
  <div class="case-columns">
    <div class="stack case-body">
      <Situation case={@case}/>
      <CaseBody case={@case}/>
    </div>
    <Sidebar case={@case} entries={@entries}/>
  </div>
}

view CaseBody(case: CaseView) {
  if case.settlement is some(settlement) {
    issues = case.issues.map(issue => issue.wording)
    has_terms = not case.proposals.is_empty()
    <SettlementTabs shown={SettlementView { settlement, issues, names: case.names, has_terms }}/>

    // This is outside the tabs, so that the terms show whichever is open.
    if shared_title(case) is some(title) { <TermsCard case={case} title={title}/> }
    if side_to(:answer, case) is some(side) { <AnswerBar case={case} side={side}/> }
  } else if case.allowed.has(:write) {
    <ListEditor case={case}/>
  } else if side_to(:weigh, case) is some(side) {
    <PointsForm case={case} side={side}/>
  } else {
    <IssueList case={case}/>
    if case.allowed.has(:weigh) { <div><TakeBackButton case_id={case.standing.id}/></div> }
  }
}

// Returns the reader's side, if `action` is allowed and they haven't done it yet.
fn side_to(action: Action, case: CaseView) -> Side? {
  :side(side) = case.role else return none
  is_due = case.allowed.has(action) and repeat_refusal(action, case.progress.of(side)) is none
  if is_due { side } else { none }
}
