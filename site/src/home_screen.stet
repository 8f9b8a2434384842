// The cases that someone mediates or is a side in.
import icons { Icon }
import ../../src/account
import ../../src/cases { Summary }
import ../../src/mediation { Stage }
import ./layout { MemberLayout }

view Home() at "/" in MemberLayout {
  live me = await Server.account.me()
  live mine = await Server.cases.mine()

  <title>"Your cases"</title>
  <header>
    <h1>"Your cases"</h1>
    <a class="button primary" href="/cases/new"><Icon name={icons.plus}/>"Mediate a case"</a>
  </header>
  if @mine.is_empty() {
    <div class="empty">
      <Icon name={icons.scale}/>
      <h2>"No cases yet"</h2>
      <p>
        "If you're one of the two sides, give your mediator this address: "
        <strong>"{@me.email}"</strong>
        ". Their list will appear here when they send it."
      </p>
    </div>
  }
  <ul class="case-cards">
    for summary in @mine { <CaseCard summary={summary}/> }
  </ul>
}

view CaseCard(summary: Summary) {
  <li>
    <a class="card case-card" href="/cases/{summary.id}">
      <h3>{summary.title}</h3>
      <p class="muted">
        match summary.role {
          :mediator => "You're mediating between {summary.names.first} and {summary.names.second}"
          :side(mine) => "Between you and {summary.names.of(mine.other())}"
        }
      </p>
      <span class="badge">{stage_label(summary.stage)}</span>
    </a>
  </li>
}

table stage_label(stage: Stage) -> Str {
  :draft    => "Draft"
  :weighing => "Waiting for points"
  :revising => "The list is being changed"
  :proposed => "Waiting for answers"
  :agreed   => "Agreed"
  :declined => "Declined"
  :closed   => "Closed"
}
