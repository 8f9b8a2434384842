// An issue in the mediator's words.
import ../../share/sides { Pair, Side }
import ../../src/mediation { Wording }

pub view IssueText(wording: Wording, names: Pair<Text>, title_id: HtmlName? = none) {
  <div class="issue">
    <h3 id={title_id}>{wording.title}</h3>
    <dl class="wants">
      for side in Side.all if not wording.wants.of(side).is_blank() {
        <dt class="side-name side-{side.name}">"{names.of(side)} wants"</dt>
        <dd class="typed">{wording.wants.of(side)}</dd>
      }
      if not wording.if_shared.is_blank() {
        <dt>"If shared"</dt>
        <dd class="typed muted">{wording.if_shared}</dd>
      }
    </dl>
  </div>
}
