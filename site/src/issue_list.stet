// The list while it can only be read.
import ../../src/cases { CaseView }
import ./issue_text { IssueText }

pub view IssueList(case: CaseView) {
  live has_points = case.my_points.sum() > 0

  <ul class="list" aria-label="Issues">
    for i, issue in case.issues {
      <li>
        <IssueText wording={issue.wording} names={case.names}/>
        if @has_points and case.role is :side(side) {
          <span class="my-points side-name side-{side.name}">
            {case.my_points[i].with_noun("point", "points")}
          </span>
        }
      </li>
    }
  </ul>
}
