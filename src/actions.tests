// Plays generated cases on both the server and a model of NOTES.md. A server that refused
// everything would keep every proved rule, so this is what shows that each fair move works.
import calls { Edit }
import server/scenarios { TestClient }
import ../share/progress { Progress }
import ../share/settlement { Points }
import ../share/sides { Pair }
import ../share/terms { Terms }
import ./cases { CaseView }
import ./decisions
import ./helpers/bakery { Cast, list_sent }
import ./helpers/moves {
  accepting, case_for, closing, declining, lines_for, proposing, revising, send_list, sending,
  submission,
}
import ./issues
import ./main { play }
import ./mediation { Details, Role }
import ./points

with scenarios

type Move =
  | rotate_list
  | send
  | revise
  | close
  | start_again
  | save
  | submit
  | take_back
  | accept
  | decline
  | propose

// The sides are people 0 and 1.
const mediator = 2

type Model {
  is_revising: Bool = false,
  is_closed: Bool = false,
  progress: List<Progress> = [:weighing, :weighing],
  points: List<List<Points>> = List.filled(3, [0, 0, 0, 0]),
  has_line: List<Bool> = [false, false, false],  // which says that the points were carried over
  proposals: List<(Int, Terms)> = [],            // with who made each
}

fn Model.is_settled(self) -> Bool { not @progress.has(:weighing) }

fn Model.may_propose(self, person: Int) -> Bool {
  @is_settled()
    and settlement.settle_on_paper(@points[0], @points[1]).division is not none
    and @progress.get(person) != :accepted
    and @proposals.count(made => made.0 == person) < 10
}

// These differ from the current terms.
fn Model.next_terms(self) -> Terms { :words("Plan {@proposals.size}") }

fn Model.allows(self, person: Int, move: Move) -> Bool {
  if @progress.all(reached => reached is :accepted) { return false }
  if @is_closed or @progress.has(:declined("No.")) {
    return person == mediator and move is :start_again
  }

  if move is :propose { return @may_propose(person) }
  if person == mediator {
    return match move {
      :rotate_list | :send => @is_revising
      :revise => not @is_revising and not @is_settled()
      else => move is :close
    }
  }

  match move {
    :save | :submit => not @is_revising and @progress[person] is :weighing
    :take_back => not @is_revising and not @is_settled()
    :accept | :decline => @is_settled() and @progress[person] is :submitted | :lapsed
    else => false
  }
}

// After starting again, the mediator sends the copy, and the play goes on there.
fn swaps_sides(amount: Points) -> Bool { amount % 2 == 1 }

// Returns the id of the mediator's newest case.
fn send_copy(mia: TestClient, swapping: Bool) -> Text {
  id: Text = mia.send(Server.cases.mine())[0].id
  if swapping {
    details = case_for(mia, id).details
    sides = Pair { first: details.sides.second, second: details.sides.first }
    _ = mia.send(Server.cases.describe(id, Edit.of(details, Details { ..details, sides })))
  }

  send_list(mia, id)
  id
}

// Saving keeps the points of the issues that it leaves out, and submitting doesn't.
fn Model.apply(edit self, person: Int, move: Move, amount: Points) {
  match move {
    :rotate_list => for edit given in @points { given = given[1..] + given[..1] }
    :send => @is_revising = false
    :revise => {
      @is_revising = true
      @progress.fill(:weighing)
    }
    :close => @is_closed = true
    :start_again => {
      if swaps_sides(amount) { @points.swap(0, 1) }
      self = Model { points: @points, has_line: @points.map(given => given != [0, 0, 0, 0]) }
    }
    :save => {
      if @points[person][2] != amount { @has_line[person] = false }
      @points[person][2] = amount
    }
    :submit => {
      @has_line[person] = false
      @points[person] = [amount, 100 - amount, 0, 0]
      @progress[person] = :submitted
    }
    :take_back => @progress[person] = :weighing
    :accept => @progress[person] = :accepted
    :decline => @progress[person] = :declined("No.")
    :propose => {
      @proposals.push((person, @next_terms()))
      for edit reached in @progress {
        if reached is :accepted { reached = :lapsed }
      }
    }
  }
}

// Returns the reply's status.
fn Model.attempt(self, person: TestClient, id: Str, move: Move, amount: Points) -> Int {
  reply = match move {
    :rotate_list =>
      person.post_call(Server.issues.move(id, case_for(person, id).issues[0].id, none))
    :send => person.post_call(sending(person, id))
    :revise => person.post_call(revising(person, id))
    :close => person.post_call(closing(person, id))
    :start_again => person.post_call(Server.decisions.start_again(id))
    :save => person.post_call(Server.points.save(id, lines_for(person, id, [0, 0, amount])[2..]))
    :submit => person.post_call(submission(person, id, [amount, 100 - amount]))
    :take_back => person.post_call(Server.points.take_back(id))
    :accept => person.post_call(accepting(person, id))
    :decline => person.post_call(declining(person, id, "No."))
    :propose => person.post_call(proposing(person, id, @next_terms()))
  }

  reply.status()
}

type Steps = List<(u8, Points)> where it.size <= 8

test "each move is allowed, refused and shown as the model says" (steps: Steps) {
  set_time_limit(5m)
  submitted_first = each(0..=2)  // so that many runs get as far as the answers
  play(() => {
    Cast { mia, ann, bo, id: first_id } = list_sent()
    var people = [ann, bo, copy mia], id = first_id, model = Model {}
    var ended = List<(TestClient, CaseView)>()
    for side in 0..submitted_first {
      expect model.attempt(people[side], id, :submit, Points(70 - 30 * side)) == 200
      model.apply(side, :submit, Points(70 - 30 * side))
    }

    for (pick, amount) in steps {
      var allowed = List<(Int, Move)>()
      for person, client in people {
        for move in Move.all {
          if model.allows(person, move) {
            allowed.push((person, move))
          } else {
            expect model.attempt(client, id, move, amount) is 400 | 403
          }
        }
      }

      if allowed.is_empty() { break }
      (mover, move) = allowed[Int(pick) % allowed.size]
      expect model.attempt(people[mover], id, move, amount) == 200
      model.apply(mover, move, amount)
      if move is :start_again {
        for client in people { ended.push((client, case_for(client, id))) }
        id = send_copy(mia, swaps_sides(amount))
        if swaps_sides(amount) { people.swap(0, 1) }
      }

      for (client, shown) in ended { expect case_for(client, shown.standing.id) == shown }
      for person, client in people {
        shown = case_for(client, id)
        expect [shown.progress.first, shown.progress.second] == model.progress
        expect shown.my_points == model.points[person]
        expect shown.are_points_carried == model.has_line[person]
        roles: List<Role> = [:side(:first), :side(:second), :mediator]
        expect shown.proposals.map(made => (made.role, made.terms))
          == model.proposals.map(made => (roles[made.0], made.1))
        if model.is_settled() {
          expect shown.settlement == settlement.settle_on_paper(model.points[0], model.points[1])
        } else {
          expect shown.settlement is none
        }
      }
    }
  })
}
