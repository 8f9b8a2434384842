// One case, as its mediator or one of its sides sees it.
import icons { Icon }
import ../../src/cases { CaseView }
import ../../src/history
import ./answer_bar { AnswerBar }
import ./case_sidebar { Sidebar }
import ./issue_list { IssueList }
import ./layout { MainLayout }
import ./list_editor { ListEditor }
import ./mediator_tools { MediatorTools }
import ./points_form { PointsForm, TakeBackButton }
import ./settlement_tabs { SettlementTabs, SettlementView }
import ./situation { Situation }
import ./terms_card { TermsCard }
import ./terms_text { shared_title }

view CaseScreen(id: Text) at "/cases/{id}" in MainLayout {
  live case = await Server.cases.one(id)
  live entries = await Server.history.recent(id)

  <title>{@case.details.title}</title>
  <header>
    <hgroup>
      <h1>{@case.details.title}</h1>
      <p class="typed">{@case.details.background}</p>
    </hgroup>
    if @case.standing.stage is :agreed {
      <button class="screen-only" on.click={Window.print()}>
        <Icon name={icons.printer}/>"Print the agreement"
      </button>
    } else if @case.role is :mediator {
      <MediatorTools case={@case}/>
    }
  </header>
  <div class="case-columns">
    <div class="stack case-body">
      <Situation case={@case}/>
      <CaseBody case={@case}/>
    </div>
    <Sidebar case={@case} entries={@entries}/>
  </div>
}

view CaseBody(case: CaseView) {
  if case.settlement is some(settlement) {
    issues = case.issues.map(issue => issue.wording)
    has_terms = not case.proposals.is_empty()
    <SettlementTabs shown={SettlementView { settlement, issues, names: case.names, has_terms }}/>

    // This is outside the tabs, so that the terms show whichever is open.
    if shared_title(case) is some(title) { <TermsCard case={case} title={title}/> }
    if case.allowed.has(:answer)
        and case.role is :side(side)
        and case.progress.of(side) is :submitted | :lapsed {
      <AnswerBar case={case} side={side}/>
    }
  } else if case.allowed.has(:write) {
    <ListEditor case={case}/>
  } else if case.allowed.has(:weigh) and case.role is :side(side) {
    if case.progress.of(side) is :weighing {
      <PointsForm case={case} side={side}/>
    } else {
      <IssueList case={case}/>
      <div><TakeBackButton case_id={case.standing.id}/></div>
    }
  } else {
    <IssueList case={case}/>
  }
}
