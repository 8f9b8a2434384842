// Retells how a settlement was reached, with both sides' totals after each step.
import ../../share/settlement { Award, points_held }
import ../../share/sides { Pair, Side }
import ./figures { decimal, percent }
import ./settlement_tabs { SettlementView }

// The scores are in the settlement's parts of a point.
data Step { title: Text, reason: Text, scores: Pair<Int> }

pub view Workings(shown: SettlementView) {
  live parts = shown.settlement.parts()

  <ol class="steps">
    for i, step in steps(shown) key i {
      <li>
        <div><h3>"{i + 1}. {step.title}"</h3><p class="muted">{step.reason}</p></div>
        <div class="scores">
          for side in Side.all {
            score = step.scores.of(side)
            <span class="side-name side-{side.name}">{shown.names.of(side)}</span>
            <div class="bar side-{side.name}"><div style.width="{score / @parts}%"></div></div>
            <span class="number">{decimal(score, @parts)}</span>
          }
        </div>
      </li>
    }
  </ol>
}

fn steps(shown: SettlementView) -> List<Step> {
  var told: List<Step> = [first_award(shown, shown.settlement.awards_after(0))]
  for earlier, position in shown.settlement.shifts {
    told.push(shift(shown, shown.settlement.awards_after(earlier + 1), position))
  }

  if shown.settlement.division is some(division) { told.push(divide(shown, division.position)) }

  told
}

fn first_award(shown: SettlementView, awards: [Award]) -> Step {
  var sentences =
    Side.all.map(side => "{shown.names.of(side)} starts with {titles_won(shown, side)}.")
  if awards.any(award => award.bid.first == award.bid.second) {
    sentences.push("Any tie went to whoever was behind, or else to {shown.names.first}.")
  }

  Step {
    title: "Each issue goes to whoever valued it more",
    reason: sentences.join(" "),
    scores: whole_scores(shown, awards),
  }
}

fn titles_won(shown: SettlementView, side: Side) -> Text {
  var titles = List<Text>()
  for i, award in shown.settlement.awards {
    if award.winner == side { titles.push("“{shown.issues[i].title}”") }
  }

  last = titles.pop() else return "nothing"
  if titles.is_empty() { last } else { "{titles.join(", ")} and {last}" }
}

fn shift(shown: SettlementView, awards: [Award], position: Size) -> Step {
  award = awards[position]
  Step {
    title: "“{shown.issues[position].title}” shifts to {shown.names.of(award.holder)}",
    reason: why_chosen(shown, award),
    scores: whole_scores(shown, awards),
  }
}

fn divide(shown: SettlementView, position: Size) -> Step {
  SettlementView { settlement, issues, names, has_terms: _ } = shown
  award = settlement.awards[position]
  taker = award.holder.other()
  portion = percent(settlement, position, taker)
  Step {
    title: "{portion} of “{issues[position].title}” shifts to {names.of(taker)}",
    reason: "{why_chosen(shown, award)} All of it would be too much, so it's shared.",
    scores: Pair { first: settlement.score(:first), second: settlement.score(:second) },
  }
}

fn why_chosen(shown: SettlementView, award: Award) -> Text {
  leader = shown.names.of(award.winner)
  (more, fewer) = (award.bid.of(award.winner), award.bid.of(award.winner.other()))
  "{leader} is ahead. Of {leader}'s issues, this is valued most alike, at {more} points to {fewer}."
}

fn whole_scores(shown: SettlementView, awards: [Award]) -> Pair<Int> {
  parts = shown.settlement.parts()
  Pair { first: points_held(awards, :first) * parts, second: points_held(awards, :second) * parts }
}
