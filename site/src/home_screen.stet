// The cases that someone mediates or is a side in.
import icons { Icon }
import ../../src/account
import ../../src/cases { Summary }
import ../../src/mediation { Stage }
import ./layout { MainLayout }

view Home() at "/" in MainLayout {
  live me = await Server.account.me()
  live mine = await Server.cases.mine()

  <title>"Your cases"</title>
  <header>
    <h1>"Your cases"</h1>
    <a class="button primary" href="/cases/new"><Icon name={icons.plus}/>"Mediate a case"</a>
  </header>
  if @mine.is_empty() {
    <div class="empty">
      <Icon name={icons.scale}/>
      <h2>"No cases yet"</h2>
      <p>
        "If you're one of the two sides, give your mediator this address: "
        <strong>"{@me.email}"</strong>
        ". Their list will appear here when they send it."
      </p>
    </div>
  }
  for pile in Pile.all {
    summaries = @mine.filter(summary => pile_for(summary.stage, summary.is_my_turn) == pile)
    if summaries.is_empty() { continue }
    <section>
      <h2>{pile.heading}</h2>
      <ul class="case-cards">
        for summary in summaries { <CaseCard summary={summary}/> }
      </ul>
    </section>
  }
}

table Pile | heading: Str {
  mine     | "Your turn"
  theirs   | "Waiting for others"
  ended    | "Finished"
}

table pile_for(stage: Stage, is_my_turn: Bool) -> Pile {
  :agreed or :declined or :closed | _     => :ended
  _                               | true  => :mine
  _                               | false => :theirs
}

view CaseCard(summary: Summary) {
  <li>
    <a class="card case-card" href="/cases/{summary.id}">
      <h3>{summary.title}</h3>
      <p class="muted">
        match summary.role {
          :mediator => "You're mediating between {summary.names.first} and {summary.names.second}"
          :side(mine) => "Between you and {summary.names.of(mine.other())}"
        }
      </p>
      <div class="row">
        <span
          class="badge"
          class.primary={summary.is_my_turn}
          class.success={summary.stage is :agreed}
        >
          {stage_label(summary.stage, summary.is_my_turn)}
        </span>
        <small class="muted end">{summary.issue_count.with_noun("issue", "issues")}</small>
      </div>
    </a>
  </li>
}

table stage_label(stage: Stage, is_my_turn: Bool) -> Str {
  :draft    | _     => "Draft"
  :revising | _     => "The list is being changed"
  :weighing | true  => "Spread your points"
  :weighing | false => "Waiting for points"
  :proposed | true  => "Accept or decline"
  :proposed | false => "Waiting for an answer"
  :agreed   | _     => "Agreed"
  :declined | _     => "Declined"
  :closed   | _     => "Closed"
}
