// Tells someone where their case stands, and what happens next.
import ../../share/progress { Progress }
import ../../share/sides { Side }
import ../../src/cases { CaseView }
import ../../src/mediation { Stage }

pub view Situation(case: CaseView) {
  live words = describe(case)

  // Someone who acts at the foot of a long list would otherwise miss the news.
  task reveal_news {
    restart on case.standing.stage

    Window.scroll_into_view("situation")
  }

  if phase_of(case.standing.stage) is some(current) { <Phases current={current}/> }
  <div id="situation" class="situation" class.agreed={case.standing.stage is :agreed} role="status">
    <h2>{@words.0}</h2>
    <p>{@words.1}</p>
    if case.earlier_id is some(id) {
      <p class="muted">
        "This is another try. Both sides may have seen each other's points in "
        <a href="/cases/{id}">"the earlier case"</a>
        "."
      </p>
    }
  </div>
}

view Phases(current: Int) {
  <ol class="phases screen-only" aria-label="Progress">
    for i, label in ["The list", "Points", "Settlement", "Agreement"] key i {
      <li class.reached={i <= current} aria-current={if i == current { "step" }}>
        {label}
      </li>
    }
  </ol>
}

table phase_of(stage: Stage) -> Int? {
  :draft or :revising  => 0
  :weighing            => 1
  :proposed            => 2
  :agreed              => 3
  :declined or :closed => none
}

// Returns a headline and a sentence or two.
fn describe(case: CaseView) -> (Text, Text) {
  both: Text = "{case.names.first} and {case.names.second}"
  match (case.standing.stage, case.role) {
    (:draft, _) =>
      ("Write the list", "Only you can see this draft. When it has everything, send it to {both}.")
    (:revising, :mediator) =>
      ("Change the list", "{both} can see your changes, but can't submit until you send it again.")
    (:revising, _) => (
      "{case.mediator.name} is changing the list",
      "Any points that you saved are kept. You'll get an email when you can submit again.",
    )
    (:weighing, _) => describe_weighing(case)
    (:proposed, _) => describe_settlement(case)
    (:agreed, _) => ("{both} have agreed", "Both accepted this settlement of the whole list.")
    (:declined, _) => describe_decline(case)
    (:closed, _) => ("This case is closed", "The mediator ended it with no agreement.")
  }
}

fn describe_weighing(case: CaseView) -> (Text, Text) {
  waiting: Text = "Waiting for {names_at(case, [:weighing])}"
  :side(side) = case.role
    else return (
      waiting,
      "Each side's points are private, even from you, until both have submitted.",
    )
  other = case.names.of(side.other())
  if case.progress.of(side) is not :weighing {
    return (waiting, "You've submitted. Until {other} does too, only you can see your points.")
  }

  (
    "Spread your 100 points",
    "Give the most to the issues that you most want to go your way. They're saved as you go, and neither {other} nor {case.mediator.name} sees them until you've both submitted.",
  )
}

fn describe_settlement(case: CaseView) -> (Text, Text) {
  accepted = names_at(case, [:accepted])
  news: Text = if accepted.is_empty() {
    "The points are locked."
  } else {
    "{accepted} has accepted."
  }

  detail: Text = "{news} Nothing is agreed until both sides accept."
  if case.role is :side(side) {
    if case.progress.of(side) is :submitted { return ("Here's the proposed settlement", detail) }
    if case.progress.of(side) is :lapsed {
      return (
        "Your acceptance has lapsed",
        "New terms were proposed after you accepted, so read them and answer again. {detail}",
      )
    }
  }

  ("Waiting for {names_at(case, [:submitted, :lapsed])} to answer", detail)
}

fn describe_decline(case: CaseView) -> (Text, Text) {
  side: Side = if case.progress.first is :declined(_) { :first } else { :second }
  name = case.names.of(side)
  var detail: Text = "Nothing below is agreed."
  if case.progress.of(side) is :declined(reason) and not reason.is_blank() {
    detail.add(" {name} said, “{reason}”")
  }

  ("{name} declined this settlement", detail)
}

fn names_at(case: CaseView, reached: [Progress]) -> Text {
  Side.all
    .filter(side => reached.has(case.progress.of(side)))
    .map(side => case.names.of(side))
    .join(" and ")
}
