// The case that most tests play, in which Mia mediates between Ann and Bo.
import email { Email }
import server/scenarios { TestClient }
import ../../share/note { Note }
import ../../share/settlement { Points }
import ../../share/sides { Pair }
import ../../share/terms { buy_out }
import ../account { joined }
import ../cases
import ../issues
import ../mediation { Details, Name, Person, Title, Wording }
import ./moves { declining, proposing, send_list, submission }

// ## What's written in it

pub fn person(name: Name) -> Person {
  Person { name, email: Email.read("{name}@example.com") else panic("not an address") }
}

pub fn bakery(first: Name = "Ann", second: Name = "Bo") -> Details {
  Details {
    title: "The bakery",
    background: "",
    sides: Pair { first: person(first), second: person(second) },
  }
}

pub fn disputed(title: Title, first: Note, second: Note) -> Wording {
  Wording { title, wants: Pair { first, second }, if_shared: "" }
}

pub fn titled(title: Title) -> Wording { disputed(title, "", "") }

pub const bakery_list: List<Wording> = [
  titled("The name"), titled("The van"), titled("The oven"), titled("The lease"),
]

// Ann first wins the name, the van and the oven, for 90 points, and Bo wins the lease, for 55. The
// van shifts, making it 80 to 64. Then 16/50 of the oven does, and each ends with 70.4.
pub const anns_points: List<Points> = [50, 10, 30, 10]
pub const bos_points: List<Points> = [16, 9, 20, 55]

// ## Each stage of it, for a scene to start from

// Opens a case, writes its list, and returns its id.
pub fn drafted(
  mediator: TestClient,
  details: Details = bakery(),
  list: [Wording] = bakery_list,
) -> Text {
  id = mediator.send(Server.cases.create(details))
  for wording in list { mediator.send(Server.issues.add(id, wording)) }
  id
}

// Mia mediates between Ann and Bo, in the case that has this id.
pub data Cast { mia: TestClient, ann: TestClient, bo: TestClient, id: Text }

pub fn list_sent(list: [Wording] = bakery_list) -> Cast {
  mia = joined("Mia")
  id = drafted(mia, list: list)
  send_list(mia, id)
  Cast { mia, ann: joined("Ann"), bo: joined("Bo"), id }
}

pub fn ann_submitted() -> Cast {
  cast = list_sent()
  cast.ann.send(submission(cast.ann, cast.id, anns_points))
  cast
}

// The sides give these points to the first issues, and none to the rest.
pub fn both_submitted(
  anns: [Points] = anns_points,
  bos: [Points] = bos_points,
  list: [Wording] = bakery_list,
) -> Cast {
  cast = list_sent(list: list)
  cast.ann.send(submission(cast.ann, cast.id, anns))
  cast.bo.send(submission(cast.bo, cast.id, bos))
  cast
}

// Mia has proposed that Ann buys the oven at a value of € 5,000.
pub fn buy_out_proposed() -> Cast {
  cast = both_submitted()
  cast.mia.send(proposing(cast.mia, cast.id, buy_out("5000")))
  cast
}

pub fn declined_bakery(list: [Wording] = bakery_list) -> Cast {
  cast = both_submitted(list: list)
  cast.bo.send(declining(cast.bo, cast.id, ""))
  cast
}
