// Who is in a case, and what they've done so far.
import locale
import ../../share/progress { Progress }
import ../../share/sides { Side }
import ../../src/cases { CaseView }
import ../../src/history { Entry }
import ../../src/mediation { Deed, Person }

pub view Sidebar(case: CaseView, entries: List<Entry>) {
  <aside class="stack">
    <h2>"At the table"</h2>
    <ul class="people">
      for side in Side.all {
        <PersonRow
          class="side-{side.name}"
          person={case.details.sides.of(side)}
          is_me={case.role == :side(side)}
          status={status_of(case.progress.of(side))}
        />
      }
      <PersonRow person={case.mediator} is_me={case.role is :mediator} status="Mediator"/>
    </ul>
    if not entries.is_empty() { <History entries={entries}/> }
  </aside>
}

view PersonRow(person: Person, is_me: Bool, status: Str?, ...li) {
  <li ...>
    <div class="row">
      <p>
        <span class="side-name">{person.name}</span>
        if is_me { <span class="muted screen-only">" (you)"</span> }
      </p>
      if status is some(word) { <span class="badge end">{word}</span> }
    </div>
    <small class="muted">"{person.email}"</small>
  </li>
}

table status_of(progress: Progress) -> Str? {
  :weighing    => none
  :submitted   => "Submitted"
  :accepted    => "Accepted"
  :declined(_) => "Declined"
  :lapsed      => "Acceptance lapsed"
}

view History(entries: List<Entry>) {
  <h2>"Latest steps"</h2>
  <ol class="history">
    for i, entry in entries key i {
      <li>
        <p>"{entry.name} {phrase(entry.deed)}"</p>
        <small class="muted">{locale.date_time(entry.at)}</small>
      </li>
    }
  </ol>
}

table phrase(deed: Deed) -> Str {
  :sent_list        => "sent the list"
  :took_list_back   => "took the list back"
  :submitted        => "submitted their points"
  :took_points_back => "took their points back"
  :accepted         => "accepted"
  :declined         => "declined"
  :closed           => "closed the case"
  :proposed_terms   => "proposed terms"
}
