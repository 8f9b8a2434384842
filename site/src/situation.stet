// Tells someone where their case stands, and what happens next.
import ../../src/cases { CaseView }

pub view Situation(case: CaseView) {
  live words = describe(case)

  <div class="situation" role="status">
    <h2>{@words.0}</h2>
    <p>{@words.1}</p>
  </div>
}

// Returns a headline and a sentence or two.
fn describe(case: CaseView) -> (Text, Text) {
  both: Text = "{case.names.first} and {case.names.second}"
  match (case.standing.stage, case.role) {
    (:draft, _) =>
      ("Write the list", "Only you can see this draft. When it has everything, send it to {both}.")
    (:revising, :mediator) =>
      ("Change the list", "{both} can see your changes, but can't submit until you send it again.")
    (:revising, _) => (
      "{case.mediator.name} is changing the list",
      "Any points that you saved are kept. You'll get an email when you can submit again.",
    )
    (:weighing, _) =>
      ("Waiting for {both}", "Nobody sees anyone else's points until both sides have submitted.")
    (:proposed, _) => ("The settlement is ready", "Both sides' points are now locked.")
    (:closed, _) => ("This case is closed", "The mediator ended it with no agreement.")
  }
}
