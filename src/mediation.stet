// A case as it's saved. A form shows the message that follows each `where`. The parts that are
// `Json` go to the page whole, so nothing private belongs in them.
import email { Email }
import json { Json }
import ../share/note { Note }
import ../share/plain_text { key_of }
import ../share/progress { Progress }
import ../share/settlement { Points, Settlement }
import ../share/sides { Pair, Side }
import ../share/terms { Terms }

pub type Name = Text
  where not it.is_blank() and it.char_count() <= 40, "Enter a name of up to 40 characters."

pub type Title = Text
  where not it.is_blank() and it.char_count() <= 80, "Enter a title of up to 80 characters."

// A case knows people by their addresses, so that it can name someone who hasn't joined yet.
pub data Person { name: Name, email: Email }
pub Person is Json

pub type Role = mediator | side(Side)

pub data Details { title: Title, background: Note, sides: Pair<Person> }
pub Details is Json

pub fn Details.names(self) -> Pair<Text> {
  Pair { first: @sides.first.name, second: @sides.second.name }
}

// Two names are the same if their keys are.
pub fn Details.name_keys(self) -> Pair<Text> {
  Pair { first: key_of(@sides.first.name), second: key_of(@sides.second.name) }
}

// `wants` is what it would mean for each side to win the issue, and `if_shared` is how it would be
// divided. Either may be blank.
pub data Wording { title: Title, wants: Pair<Note>, if_shared: Note }
pub Wording is Json

pub data Issue { key id: Text, wording: Wording }
pub Issue is Json

pub fn Issue.with_wants_swapped(self) -> Issue {
  Issue { id: @id, wording: Wording { ..@wording, wants: @wording.wants.swapped() } }
}

// A draft has never been sent. A list that's being revised has been, and was then taken back.
pub type ListStatus = draft | sent | revising

// The parts are saved, as the settlement is, so that no later version of the app can change them.
pub data Proposal { terms: Terms, parts: Pair<Int>?, role: Role, at: Moment }
pub Proposal is Json

// Everyone in a case may see all of this. The settlement has both sides' points in it, and is saved
// so that no later version of the app can change what people have accepted. The `where` keeps the
// steps in order: a list that's out, then two submissions, then a settlement, and then any answers.
pub data Case {
  mediator: Person,
  details: Details,
  issues: List<Issue> = [],
  revision: Int = 1,  // This goes up with each edit of the details or the list.
  list_status: ListStatus = :draft,
  progress: Pair<Progress> = Pair { first: :weighing, second: :weighing },
  settlement: Settlement? = none,
  proposals: List<Proposal> = [],  // The last has the current terms.
  is_closed: Bool = false,
  earlier_id: Text? = none,  // For a copy, this is the last case that revealed points for the list.
  source_id: Text? = none,   // This is the case that it's a copy of. Older copies don't say.
}
  where (list_status is :sent or (progress.first is :weighing and progress.second is :weighing))
    and if settlement is none {
      (progress.first is :weighing | :submitted) and (progress.second is :weighing | :submitted)
    } else {
      progress.first is not :weighing and progress.second is not :weighing
    }

// One side's private points, by issue id. An issue that's missing has none.
pub data Ballot { points: Map<Text, Points> = Map() }

pub fn Ballot.points_for(self, issue: Issue) -> Points { @points.get(issue.id) else 0 }

pub fn Case.have_both_submitted(self) -> Bool {
  @progress.first is not :weighing and @progress.second is not :weighing
}

// At `proposed`, a settlement is on offer, with or without any proposal of terms. Pages that are
// open read these names, so they stay as they are.
pub type Stage = draft | weighing | revising | proposed | agreed | declined | closed

// The stage is worked out, and not saved, so it can't disagree with what people have done.
pub fn Case.stage(self) -> Stage {
  claim (result is :agreed) == every side: Side { @progress.of(side) is :accepted }

  if @progress.first is :accepted and @progress.second is :accepted { return :agreed }
  if @progress.first is :declined(_) or @progress.second is :declined(_) { return :declined }
  if @is_closed { return :closed }
  if @have_both_submitted() { return :proposed }
  match @list_status {
    :draft => :draft
    :sent => :weighing
    :revising => :revising
  }
}

pub fn Case.is_waiting_for(self, role: Role) -> Bool {
  match (@stage(), role) {
    (:draft | :revising, :mediator) => true
    (:weighing, :side(side)) => @progress.of(side) is :weighing
    (:proposed, :side(side)) => @progress.of(side) is :submitted | :lapsed
    else => false
  }
}

pub fn Case.role_of(self, address: Email) -> Role? {
  if address == @mediator.email { return :mediator }
  if address == @details.sides.first.email { return :side(:first) }
  if address == @details.sides.second.email { return :side(:second) }
  none
}

pub fn Case.person(self, role: Role) -> Person {
  match role {
    :mediator => @mediator
    :side(side) => @details.sides.of(side)
  }
}

pub type Deed =
  | sent_list
  | took_list_back
  | submitted
  | took_points_back
  | accepted
  | declined
  | closed
  | proposed_terms

pub data Event { at: Moment, user_id: Text, role: Role, deed: Deed }
