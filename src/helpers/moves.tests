// What a person can ask of the server. A helper that returns an ExportCall only prepares it, from
// what that person sees now, so a test can send it later, twice, or as someone else.
import calls { ExportCall, Seen }
import tasks
import server/scenarios { Call, TestClient }
import ../../share/note { Note }
import ../../share/settlement { Points }
import ../../share/terms { Terms }
import ../answers
import ../cases { CaseView, Offer, Standing }
import ../decisions
import ../points { Line }
import ../proposals

// ## Reading a case

pub fn case_for(person: TestClient, id: Str) -> CaseView { person.send(Server.cases.one(id)) }

pub fn seen_by(person: TestClient, id: Str) -> Seen<Standing> {
  Seen.of(case_for(person, id).standing)
}

pub fn offer_to(person: TestClient, id: Str) -> Seen<Offer> { Seen.of(case_for(person, id).offer) }

// ## The mediator's decisions

pub fn sending(person: TestClient, id: Str) -> ExportCall<()> {
  Server.decisions.send(seen_by(person, id))
}

pub fn revising(person: TestClient, id: Str) -> ExportCall<()> {
  Server.decisions.revise(seen_by(person, id))
}

pub fn closing(person: TestClient, id: Str) -> ExportCall<()> {
  Server.decisions.close(seen_by(person, id))
}

pub fn send_list(mia: TestClient, id: Str) { mia.send(sending(mia, id)) }

pub fn take_list_back(mia: TestClient, id: Str) { mia.send(revising(mia, id)) }

pub fn close_case(mia: TestClient, id: Str) { mia.send(closing(mia, id)) }

// Starts again from an ended case, sends the list as it is, and returns the copy's id.
pub fn sent_again(mia: TestClient, ended_id: Str) -> Text {
  id = mia.send(Server.decisions.start_again(ended_id))
  send_list(mia, id)
  id
}

// ## Points, answers and terms

pub fn lines_for(person: TestClient, id: Str, given: [Points]) -> List<Line> {
  list = case_for(person, id).issues
  List.filled_by(given.size, i => Line { issue_id: list[i].id, points: given[i] })
}

pub fn submission(person: TestClient, id: Str, given: [Points]) -> ExportCall<()> {
  Server.points.submit(seen_by(person, id), lines_for(person, id, given))
}

pub fn accepting(person: TestClient, id: Str) -> ExportCall<()> {
  Server.answers.accept(offer_to(person, id))
}

pub fn declining(person: TestClient, id: Str, reason: Note) -> ExportCall<()> {
  Server.answers.decline(offer_to(person, id), reason)
}

pub fn proposing(person: TestClient, id: Str, terms: Terms) -> ExportCall<()> {
  Server.proposals.add(offer_to(person, id), terms)
}

// ## Races

// Makes these calls at the same time, and returns which of them worked. The test is run many times,
// with the calls in different orders.
pub fn race(racers: [Call]) -> List<Bool> {
  simulate(only: [], () => tasks.map_index(racers.size, i => racers[i].send().status() == 200))
}
