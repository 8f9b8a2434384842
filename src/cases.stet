// Opening a case, and finding one's own.
import calls
import unicode
import server/backend { Tx, User }
import ../share/sides { Pair, Side }
import ./mediation { Case, Details, Person, Role }
import ./state { Seat, State }

pub data Summary { key id: Text, title: Text, names: Pair<Text>, role: Role }

export query mine(user: User, db: State) -> List<Summary> {
  db.seats(user).map(summarize).reversed()
}

fn summarize(seat: Seat) -> Summary {
  Details { title, sides: people, .. } = seat.case.details
  names = Pair<Text> { first: people.first.name, second: people.second.name }
  Summary { id: seat.case_id, title, names, role: seat.role }
}

// allow(mass-assignment): The mediator writes all of the details.
export mutation create(user: User, edit db: State, edit tx: Tx, details: Details) -> Text {
  mediator = db.person(user)
  check_sides(mediator, details.sides)
  id = tx.new_id()
  db.add_case(id, Case { mediator, details })
  id
}

fn check_sides(mediator: Person, people: Pair<Person>) {
  if Side.all.any(side => people.of(side).email == mediator.email) {
    fail calls.invalid("You're the mediator, so you can't be one of the sides too.")
  }

  if people.first.email == people.second.email {
    fail calls.invalid("Each side needs an email address of their own.")
  }

  if unicode.name_key(people.first.name) == unicode.name_key(people.second.name) {
    fail calls.invalid("Give the sides different names, so that it's clear who gets what.")
  }
}
