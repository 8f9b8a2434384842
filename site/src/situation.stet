// Tells someone where their case stands, and what happens next.
import ../../share/sides { Side }
import ../../src/cases { CaseView }
import ../../src/mediation { Progress }

pub view Situation(case: CaseView) {
  live words = describe(case)

  <div class="situation" role="status">
    <h2>{@words.0}</h2>
    <p>{@words.1}</p>
  </div>
}

// Returns a headline and a sentence or two.
fn describe(case: CaseView) -> (Text, Text) {
  both: Text = "{case.names.first} and {case.names.second}"
  match (case.standing.stage, case.role) {
    (:draft, _) =>
      ("Write the list", "Only you can see this draft. When it has everything, send it to {both}.")
    (:revising, :mediator) =>
      ("Change the list", "{both} can see your changes, but can't submit until you send it again.")
    (:revising, _) => (
      "{case.mediator.name} is changing the list",
      "Any points that you saved are kept. You'll get an email when you can submit again.",
    )
    (:weighing, _) => describe_weighing(case)
    (:proposed, _) => ("The settlement is ready", "Both sides' points are now locked.")
    (:closed, _) => ("This case is closed", "The mediator ended it with no agreement.")
  }
}

fn describe_weighing(case: CaseView) -> (Text, Text) {
  waiting: Text = "Waiting for {names_at(case, :weighing)}"
  :side(side) = case.role
    else return (waiting, "You'll see their points when both have submitted, and so will they.")
  other = case.names.of(side.other())
  if case.progress.of(side) is not :weighing {
    return (waiting, "You've submitted. Until {other} does too, only you can see your points.")
  }

  (
    "Spread your 100 points",
    "Give the most to the issues that you most want to go your way. They're saved as you go, and neither {other} nor {case.mediator.name} sees them until you've both submitted.",
  )
}

fn names_at(case: CaseView, progress: Progress) -> Text {
  Side.all
    .filter(side => case.progress.of(side) == progress)
    .map(side => case.names.of(side))
    .join(" and ")
}
