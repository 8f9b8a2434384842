// What the server saves. Rows are held in memory, and each change is synced to a log on disk before
// the reply is sent. rules.stet says how they may change, and access.stet who may see them.
part access
part rules

import calls
import server/backend { User }
import server/members
import server/saved_state { Tx }
import server/store
import ./actions { Action }
import ./mediation { Case, Person, Role }

pub data CaseIndexes { reader: store.Index<Text> }

pub CaseIndexes is store.Indexes<Text, Case> {
  fn add_keys(edit self, _id: Text, case: Case) {
    @reader.add("{case.mediator.email}")
    if case.list_status is :draft { return }
    @reader.add("{case.details.sides.first.email}")
    @reader.add("{case.details.sides.second.email}")
  }
}

// The tables are private, so other modules have to get their rows from access.stet.
pub type State {
  people: store.Table<Text, Person> = store.Table(),  // by account id
  cases: store.Table<Text, Case, store.InMemory, CaseIndexes> = store.Table(),
}

pub State is store.Tables

pub const database = saved_state.Database<State>.new()

// People sign in with an address that they've shown is theirs, which is what lets them into a case.
pub const store_options: saved_state.Options = saved_state.Options {
  members: members.Options { token_transport: :cookie, names: :confirmed_emails },
}

pub State is saved_state.Stored {
  keeps_members = true
  keeps_jobs = true

  fn rules(before: State, after: State, edit tx: Tx) {
    // A new table won't compile until it's listed here, as a reminder to give it rules.
    State { people: _, cases: _ } = after
    check_people(before, after, edit tx)
    check_mediators(before, after, edit tx)
  }
}

pub fn State.add_person(edit self, id: Str, take person: Person) { @people.insert(id, person) }
pub fn State.add_case(edit self, id: Str, take case: Case) { @cases.insert(id, case) }
pub fn State.save_case(edit self, seat: Seat, take case: Case) { @cases.put(seat.case_id, case) }
pub fn State.remove_case(edit self, seat: Seat) { @cases.remove(seat.case_id) }
