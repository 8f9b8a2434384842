// Who gets what in a settlement.
import ../../share/sides { Side }
import ./figures { decimal, lowest_terms, percent }
import ./settlement_tabs { SettlementView }

pub view Outcome(shown: SettlementView) {
  <div class="two-sides">
    for side in Side.all { <Portion shown={shown} side={side}/> }
  </div>
  if shown.settlement.division is some(division) {
    <SharedIssue shown={shown} position={division.position}/>
  } else {
    <p class="muted">
      "The points come out equal with every issue whole, so nothing has to be shared."
    </p>
  }
}

view Portion(shown: SettlementView, side: Side) {
  live settlement = shown.settlement
  live parts = @settlement.parts()

  <div class="portion side-panel side-{side.name}">
    <h3 class="side-name">"Going {shown.names.of(side)}'s way"</h3>
    <ul>
      for i, issue in shown.issues if @settlement.share(i, side) > 0 key i {
        share = @settlement.share(i, side)
        <li>
          <strong>
            {issue.title}
            if share < @parts { " ({percent(@settlement, i, side)})" }
          </strong>
          <span class="number">{decimal(@settlement.awards[i].bid.of(side) * share, @parts)}</span>
          <small class="typed">
            if share < @parts { "Shared, as below" } else { {issue.wants.of(side)} }
          </small>
        </li>
      }
    </ul>
    <p class="total">
      "Out of their own 100 points" <strong>{decimal(@settlement.score(side), @parts)}</strong>
    </p>
  </div>
}

view SharedIssue(shown: SettlementView, position: Size) {
  live settlement = shown.settlement
  live issue = shown.issues[position]

  <div class="card stack shared">
    <h3>"To be shared: {@issue.title}"</h3>
    <div class="bar">
      for side in Side.all {
        <div class="side-{side.name}" style.flex-grow="{@settlement.share(position, side)}"></div>
      }
    </div>
    <div class="shares">
      for side in Side.all {
        <p class="side-{side.name}">
          <span class="side-name">
            "{shown.names.of(side)} {percent(@settlement, position, side)}"
          </span>
          <small class="muted">
            "exactly {lowest_terms(@settlement.share(position, side), @settlement.parts())}"
          </small>
          if not @issue.wants.of(side).is_blank() {
            <small class="typed">"Wanted: {@issue.wants.of(side)}"</small>
          }
        </p>
      }
    </div>
    if not shown.has_terms {
      <p class="typed">
        if @issue.if_shared.is_blank() {
          "The list doesn't say how to share this. It could be by taking turns, or with money."
        } else {
          <strong>"How: "</strong> {@issue.if_shared}
        }
      </p>
    } else if not @issue.if_shared.is_blank() {
      // The terms take its place, and might contradict it in a printed agreement.
      <p class="typed muted screen-only">"The list suggested: {@issue.if_shared}"</p>
    }
  </div>
}
