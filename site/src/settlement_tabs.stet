// A settlement, in three tabs: who gets what, how that was worked out, and the points behind it.
import widgets/tabs
import ../../share/settlement { Settlement }
import ../../share/sides { Pair }
import ../../src/mediation { Wording }
import ./outcome { Outcome }
import ./points_table { PointsTable }
import ./workings { Workings }

// A settlement, with the words that it needs to be understood.
pub data SettlementView {
  settlement: Settlement,
  issues: List<Wording>,
  names: Pair<Text>,
  has_terms: Bool = false,
}

table Tab  | label: Str {
  outcome  | "Who gets what"
  workings | "Step by step"
  points   | "All the points"
}

pub view SettlementTabs(shown: SettlementView) {
  var tab = Tab.outcome

  <tabs.Tabs
    id="settlement"
    class="screen-only"
    aria-label="The settlement"
    items={Tab.all}
    selected={@tab}
    on.select={@tab = value}
  >
    view label(item) { {item.label} }
  </tabs.Tabs>

  // A printout has who gets what, whichever tab is open.
  if @tab is not :outcome {
    <div class="stack print-only"><Outcome shown={shown}/></div>
  }
  <tabs.Panel id="settlement" class="stack">
    match @tab {
      :outcome => <Outcome shown={shown}/>
      :workings => <Workings shown={shown}/>
      :points => <PointsTable shown={shown}/>
    }
  </tabs.Panel>
}
