// Who may do each action, and when. Each table gives the reason for a refusal, or none, from its
// first row that matches.
import calls { CallError }
import ../share/actions { Action }
import ./limits { max_proposals_each }
import ./mediation { Case, Role, Stage }

// Returns the first reason why someone in this role can't do `action` in the case as it stands.
pub fn refusal(action: Action, role: Role, case: Case) -> CallError? {
  if role_refusal(action, role) is some(reason) { return calls.forbidden(reason) }
  if stage_refusal(action, case.stage()) is some(reason) { return calls.invalid(reason) }
  if action is :propose and proposal_refusal(role, case) is some(reason) {
    return calls.invalid(reason)
  }

  none
}

table role_refusal(action: Action, role: Role) -> Str? {
  :weigh or :answer | :mediator => "Only the two sides can do that."
  :weigh or :answer | _         => none
  :propose          | _         => none
  _                 | :mediator => none
  _                 | _         => "Only the mediator can do that."
}

table stage_refusal(action: Action, stage: Stage) -> Str? {
  :write or :send     | :draft or :revising                 => none
  :delete             | :draft                              => none
  :revise             | :weighing                           => none
  :close              | :weighing or :revising or :proposed => none
  :weigh              | :weighing                           => none
  :answer or :propose | :proposed                           => none
  :start_again        | :declined or :closed                => none
  :delete             | _                                   => "A case that has been sent can't be deleted."
  _                   | :draft                              => "The list hasn't been sent yet."
  _                   | :weighing                           => "The list has been sent, and the sides are still spreading their points."
  _                   | :revising                           => "The mediator has taken the list back for changes."
  _                   | :proposed                           => "Both sides have submitted, so the points and the list are locked."
  _                   | :agreed                             => "Both sides have accepted, so this case is settled."
  _                   | :declined                           => "The settlement has been declined, so this case has ended."
  _                   | :closed                             => "The mediator has closed this case."
}

// Proposing terms depends on more of the case than its stage.
pub fn proposal_refusal(role: Role, case: Case) -> Text? {
  if case.settlement?.division is none {
    return "This settlement divides no issue, so it needs no terms."
  }

  if role is :side(side) and case.progress.of(side) is :accepted {
    return "A side that has accepted can't propose other terms."
  }

  if case.proposals.count(made => made.role == role) >= max_proposals_each {
    return "You've made all {max_proposals_each} of your proposals in this case."
  }

  none
}
