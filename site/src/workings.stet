// Retells how a settlement was reached, with both sides' totals after each step.
import ../../share/settlement { Award, points_held }
import ../../share/sides { Pair, Side }
import ./figures { decimal, percent }
import ./proposal { Proposal }

// The scores are in the settlement's parts of a point.
data Step { title: Text, reason: Text, scores: Pair<Int> }

pub view Workings(proposal: Proposal) {
  live parts = proposal.settlement.parts()

  <ol class="steps">
    for i, step in steps(proposal) key i {
      <li>
        <div><h3>"{i + 1}. {step.title}"</h3><p class="muted">{step.reason}</p></div>
        <div class="scores">
          for side in Side.all {
            score = step.scores.of(side)
            <span class="side-name side-{side.name}">{proposal.names.of(side)}</span>
            <div class="bar side-{side.name}"><div style.width="{score / @parts}%"></div></div>
            <span class="number">{decimal(score, @parts)}</span>
          }
        </div>
      </li>
    }
  </ol>
}

fn steps(proposal: Proposal) -> List<Step> {
  var told: List<Step> = [first_award(proposal, proposal.settlement.awards_after(0))]
  for earlier, position in proposal.settlement.shifts {
    told.push(shift(proposal, proposal.settlement.awards_after(earlier + 1), position))
  }

  if proposal.settlement.division is some(division) {
    told.push(divide(proposal, division.position))
  }

  told
}

fn first_award(proposal: Proposal, awards: [Award]) -> Step {
  var sentences =
    Side.all.map(side => "{proposal.names.of(side)} starts with {titles_won(proposal, side)}.")
  if awards.any(award => award.bid.first == award.bid.second) {
    sentences.push("Any tie went to whoever was behind, or else to {proposal.names.first}.")
  }

  Step {
    title: "Each issue goes to whoever valued it more",
    reason: sentences.join(" "),
    scores: whole_scores(proposal, awards),
  }
}

fn titles_won(proposal: Proposal, side: Side) -> Text {
  var titles = List<Text>()
  for i, award in proposal.settlement.awards {
    if award.winner == side { titles.push("“{proposal.issues[i].title}”") }
  }

  last = titles.pop() else return "nothing"
  if titles.is_empty() { last } else { "{titles.join(", ")} and {last}" }
}

fn shift(proposal: Proposal, awards: [Award], position: Size) -> Step {
  award = awards[position]
  Step {
    title: "“{proposal.issues[position].title}” shifts to {proposal.names.of(award.holder)}",
    reason: why_chosen(proposal, award),
    scores: whole_scores(proposal, awards),
  }
}

fn divide(proposal: Proposal, position: Size) -> Step {
  Proposal { settlement: proposed, issues, names, has_terms: _ } = proposal
  award = proposed.awards[position]
  taker = award.holder.other()
  portion = percent(proposed, position, taker)
  Step {
    title: "{portion} of “{issues[position].title}” shifts to {names.of(taker)}",
    reason: "{why_chosen(proposal, award)} All of it would be too much, so it's shared.",
    scores: Pair { first: proposed.score(:first), second: proposed.score(:second) },
  }
}

fn why_chosen(proposal: Proposal, award: Award) -> Text {
  leader = proposal.names.of(award.winner)
  (more, fewer) = (award.bid.of(award.winner), award.bid.of(award.winner.other()))
  "{leader} is ahead. Of {leader}'s issues, this is valued most alike, at {more} points to {fewer}."
}

fn whole_scores(proposal: Proposal, awards: [Award]) -> Pair<Int> {
  parts = proposal.settlement.parts()
  Pair { first: points_held(awards, :first) * parts, second: points_held(awards, :second) * parts }
}
