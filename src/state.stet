// What the server saves. Rows are held in memory, and each change is synced to a log on disk before
// the reply is sent. Only these parts can touch the tables.
part access      // who may see and do what
part ballots     // each side's points, and carrying them to a copy
part invariants  // how a case and its ballots agree
part rule_list   // every rule and invariant, in words
part rules       // how the rows may change
part specs       // what other modules' claims say about the rows
part writers     // saving people, cases and steps

import calls
import email { Email }
import time
import server/backend { User }
import server/members
import server/private_rows { Private }
import server/saved_state { Tx }
import server/store
import ../share/actions { Action, repeat_refusal }
import ../share/plain_text { has_digit, is_plain, key_of }
import ../share/settlement { Settlement, settle }
import ../share/sides { Pair, Side }
import ./limits { max_drafts, max_steps_a_day }
import ./mediation { Ballot, Case, Details, Event, Person, Proposal, Role }
import ./refusals { refusal }

pub data CaseIndexes { reader: store.Index<Text>, drafter: store.Index<Text> }

pub CaseIndexes is store.Indexes<Text, Case> {
  fn add_keys(edit self, _id: Text, case: Case) {
    @reader.add("{case.mediator.email}")
    if case.list_status is :draft {
      @drafter.add("{case.mediator.email}")
      return
    }

    @reader.add("{case.details.sides.first.email}")
    @reader.add("{case.details.sides.second.email}")
  }
}

pub data EventIndexes {
  list_sender: store.Index<Text>,
  doer_and_day: store.Index<(Text, time.Date)>,
}

pub EventIndexes is store.Indexes<(Text, Text), Event> {
  fn add_keys(edit self, _key: (Text, Text), event: Event) {
    @doer_and_day.add((event.user_id, time.date(event.at)))
    if event.deed is :sent_list { @list_sender.add(event.user_id) }
  }
}

// The tables are private, so other modules have to begin with a Seat from access.stet.
pub type State {
  people: store.Table<Text, Person> = store.Table(),  // by account id
  cases: store.Table<Text, Case, store.InMemory, CaseIndexes> = store.Table(),
  ballots: store.Table<(Text, Text), Private<Ballot>> = store.Table(),  // by case id and side

  // What a side of a copy starts with, by the same key. It stands in for their ballot until they
  // save one, and is kept apart so that nothing but a side's own ballot can count as submitted.
  carried: store.Table<(Text, Text), Private<Ballot>> = store.Table(),

  // The key is the case's id and then the event's, so a case's events are together and in order.
  events: store.Table<(Text, Text), Event, store.InMemory, EventIndexes> = store.Table(),
}

pub State is store.Tables

pub const database = saved_state.Database<State>.new()

// People sign in with an address that they've shown is theirs, which is what lets them into a case.
pub const store_options: saved_state.Options = saved_state.Options {
  members: members.Options { token_transport: :cookie, names: :confirmed_emails },
}
