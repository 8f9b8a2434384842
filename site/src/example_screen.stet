// Explains the method, with an example that runs the real procedure in the browser.
import ../../share/note { Note }
import ../../share/settlement { Bid, Points, settle }
import ../../share/sides { Pair, Side }
import ../../src/mediation { Title, Wording }
import ./layout { MainLayout }
import ./settlement_tabs { SettlementTabs, SettlementView }
import ./scaling { scale_to_fit }
import ./welcome { Method }

const names = Pair<Text> { first: "Noor", second: "Sam" }

const issues: List<Wording> = [
  issue("The big bedroom", "Noor keeps it.", "Sam moves in.", "Swap partway through the year."),
  issue("The parking space", "It's for Noor's car.", "It's for Sam's van.", "Split the days."),
  issue("Weeknight guests", "It's quiet after ten.", "Friends can stay late.", "Split the nights."),
  issue("The cleaning", "Sam does it.", "Noor does it.", "Split the weeks off."),
]

fn issue(title: Title, first: Note, second: Note, if_shared: Note) -> Wording {
  Wording { title, wants: Pair { first, second }, if_shared }
}

view ExampleScreen() at "/how-it-works" in MainLayout {
  var noors: List<Points> = [35, 10, 45, 10]
  var sams: List<Points> = [30, 35, 15, 20]

  <title>"How it works"</title>
  <hgroup>
    <h1>"How it works"</h1>
    <p>
      "This is the adjusted winner method, by Steven Brams and Alan Taylor. If you give your honest points, you get at least half of them, whatever the other side does."
    </p>
  </hgroup>
  <Method/>
  <section>
    <hgroup>
      <h2>"Try it on two housemates"</h2>
      <p>
        "Here you can play both sides. Slide what matters to each, and it's scaled to 100 points."
      </p>
    </hgroup>
    <div class="example">
      <div class="stack">
        <Sliders side={:first} weights={edit @noors}/>
        <Sliders side={:second} weights={edit @sams}/>
      </div>
      <div class="stack">
        <SettlementTabs shown={settle_example(scale_to_fit(@noors), scale_to_fit(@sams))}/>
      </div>
    </div>
  </section>
}

fn settle_example(first: [Points], second: [Points]) -> SettlementView {
  bids = List.filled_by(issues.size, i => Bid { first: first[i], second: second[i] })
  SettlementView { settlement: settle(bids), issues, names }
}

view Sliders(side: Side, edit weights: List<Points>) {
  live scaled = scale_to_fit(@weights)

  <div class="card sliders side-{side.name}">
    <h3 class="side-name">"{names.of(side)}'s points"</h3>
    for i, wording in issues key i {
      <span>{wording.title}</span>
      <input
        type="range"
        min="1"
        max="100"
        aria-label="{wording.title}, for {names.of(side)}"
        value={edit @weights[i]}
      />
      <span class="number side-name">"{@scaled[i]}"</span>
    }
  </div>
}
