// The rules that every change has to follow. A change that breaks one saves nothing, and each
// `proved require` shows that no mutation ever does.
part of state

fn check_people(before: State, after: State, edit tx: Tx) {
  is_joining =
    after.people.all_changes(before.people, (id, was, _) => id == tx.user_id and was is none)
  kept_addresses = tx.keeps_rule("an account keeps the address that it joined with", is_joining)
  proved require kept_addresses
}

fn check_mediators(before: State, after: State, edit tx: Tx) {
  caller = before.people.get(tx.user_id)?.email

  is_own_case = after.cases.all_new_values(
    before.cases,
    case => case.mediator,
    mediator => caller == mediator.email,
  )
  kept_mediators = tx.keeps_rule("nobody opens a case in someone else's name", is_own_case)
  proved require kept_mediators

  is_by_mediator = after.cases.all_changes(before.cases, (_, was, now) => {
    case = was else return true
    caller == case.mediator.email
      or (now?.details == case.details
        and now?.issues == case.issues
        and now?.list_status == case.list_status
        and now?.is_closed == case.is_closed)
  })

  kept_lists =
    tx.keeps_rule("only the mediator writes and sends the list, or closes the case", is_by_mediator)
  proved require kept_lists

  has_same_people = after.cases.all_changes(before.cases, (_, was, now) => {
    case = was else return true
    case.list_status is :draft
      or (now is some(later)
        and later.list_status is not :draft
        and later.mediator == case.mediator
        and later.details.sides == case.details.sides)
  })

  kept_people =
    tx.keeps_rule("a case that's been sent stays, with the same people in it", has_same_people)
  proved require kept_people
}
