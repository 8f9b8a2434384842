import server/scenarios { TestClient, kill, start }
import ../share/sides { Pair }
import ../share/terms { Split, buy_out, euros, split, turns }
import ./account { joined }
import ./cases
import ./decisions
import ./helpers/bakery { Cast, ann_submitted, bos_points, both_submitted, buy_out_proposed }
import ./helpers/moves { accepting, case_for, close_case, declining, proposing, race, submission }
import ./history
import ./main { play }

with scenarios

test "any of the three proposes terms, which all three see, and which change nothing else" {
  play(() => {
    Cast { mia, ann, bo, id } = both_submitted()
    (proposer, before) = (each(copy mia, copy ann, copy bo), case_for(mia, id))
    proposer.send(proposing(proposer, id, buy_out("5000")))
    for person in [mia, ann, bo] {
      case = case_for(person, id)
      expect case.proposals.map(made => made.terms) == [buy_out("5000")]
      expect case.proposals[0].parts == Pair { first: 3400_00, second: 1600_00 }
      expect case.proposals[0].role == case_for(proposer, id).role
      expect case.settlement == before.settlement and case.progress == before.progress
    }
  })
}

test "terms that leave a side's part at nothing are refused" {
  play(() => {
    Cast { mia, id, .. } = both_submitted()
    for terms in [split("0.01"), buy_out("0.01"), buy_out("0.01", keeper: :second)] {
      expect mia.send(proposing(mia, id, terms)) fails e
        and e.message == "Bo's part would round to nothing."
    }
  })
}

test "a small share of a short period can be nothing for the first side too" {
  play(() => {
    // Ann has 1/11 of the lease.
    Cast { mia, id, .. } = both_submitted(anns: [50, 10, 30, 10], bos: [0, 0, 0, 100])
    expect mia.send(proposing(mia, id, turns(5))) fails e
      and e.message == "Ann's part would round to nothing."
    mia.send(proposing(mia, id, turns(6)))
  })
}

test "new terms make an acceptance lapse, and it then takes both acceptances to agree" {
  play(() => {
    Cast { mia, ann, bo, id } = buy_out_proposed()
    ann.send(accepting(ann, id))
    expect ann.send(proposing(ann, id, turns(7))) fails e
      and e.message == "A side that has accepted can't propose other terms."
    expect ann.send(declining(ann, id, "")) fails e and e.message.contains("an answer is final")

    for same in [buy_out("5000"), buy_out("5000.00", note: " Paid by 1 March\n")] {
      expect bo.send(proposing(bo, id, same)) fails e
        and e.message == "Those are the current terms already."
    }

    expect case_for(ann, id).progress.first is :accepted

    bo.send(proposing(bo, id, buy_out("6000")))
    expect case_for(ann, id).progress.first is :lapsed
    expect ann.send(Server.cases.mine())[0].is_my_turn
    bo.send(accepting(bo, id))
    expect case_for(mia, id).standing.stage is :proposed
    ann.send(accepting(ann, id))

    kill()
    start([])
    agreed = case_for(mia, id)
    expect agreed.standing.stage is :agreed
    expect agreed.proposals.map(made => made.parts?.second) == [some(1600_00), some(1920_00)]
  })
}

test "an answer or a proposal from a screen that's behind is refused, and changes nothing" {
  play(() => {
    Cast { mia, ann, bo, id } = if each(true, false) {
      buy_out_proposed()
    } else {
      both_submitted()
    }

    stale = [accepting(ann, id), declining(ann, id, ""), proposing(ann, id, turns(7))]

    // The screen is still behind once the terms have come back to the ones that it shows.
    for value in ["6000", "5000"] {
      bo.send(proposing(bo, id, buy_out(value)))
      bo.send(accepting(bo, id))
      before = (case_for(mia, id), mia.send(Server.history.recent(id)))
      for call in stale {
        expect ann.send(call) fails e and e.message.starts_with("New terms have been proposed.")
      }

      expect (case_for(mia, id), mia.send(Server.history.recent(id))) == before
      mia.send(proposing(mia, id, turns(7)))
    }
  })
}

test "if the second acceptance and new terms arrive together, just one of them counts" {
  play(() => {
    Cast { mia, ann, bo, id } = buy_out_proposed()
    ann.send(accepting(ann, id))
    worked =
      race([bo.new_call(accepting(bo, id)), mia.new_call(proposing(mia, id, buy_out("6000")))])
    expect worked[0] != worked[1]

    case = case_for(ann, id)
    if worked[0] {
      expect case.standing.stage is :agreed and case.proposals.last()?.terms == buy_out("5000")
    } else {
      expect case.proposals.last()?.terms == buy_out("6000")
      expect (case.progress.first, case.progress.second) is (:lapsed, :submitted)
    }
  })
}

test "of three proposals that arrive together, one is saved" {
  play(() => {
    Cast { mia, ann, bo, id } = both_submitted()
    worked = race([
      mia.new_call(proposing(mia, id, turns(7))),
      ann.new_call(proposing(ann, id, turns(8))),
      bo.new_call(proposing(bo, id, turns(9))),
    ])
    expect worked.count(did => did) == 1 and case_for(mia, id).proposals.size == 1
  })
}

test "a proposal and its lapse are saved once, even if the server crashes or its disk fails" {
  play(() => {
    Cast { ann, bo, id, .. } = buy_out_proposed()
    ann.send(accepting(ann, id))
    (same_call, proposal) = (bo.with_header("idempotency-key", "k1"), proposing(bo, id, turns(7)))
    _ = simulate(() => same_call.post_call(proposal))
    same_call.send(proposal)
    expect case_for(ann, id).proposals.size == 2 and case_for(ann, id).progress.first is :lapsed
  })
}

test "spaces around what's typed are dropped from each kind of terms" {
  padded = Money { ..euros("5"), currency: " €\u{a0}" }
  expect trimmed(:split(Split { sum: padded, note: "\n" })) == split("5")
  expect trimmed(:buy_out(terms.BuyOut { keeper: :first, value: padded, note: " By May " }))
    == buy_out("5", note: "By May")
  expect trimmed(:turns(terms.Turns { days: 7, note: " " })) == turns(7)
  expect trimmed(:words(" Ann bakes.\nBo sells. ")) == :words("Ann bakes.\nBo sells.")
}

test "whatever trimming would leave empty is refused as blank" {
  for code in 0..=0xffff {
    text = "{Char.of(code) else continue}"
    expect text.is_blank() or not unicode.trim(text).is_empty()
  }
}

test "there are no terms before both have submitted, or from a stranger" {
  play(() => {
    Cast { mia, ann, bo, id } = ann_submitted()
    early = proposing(mia, id, turns(7))
    for person in [copy mia, ann, copy bo] {
      expect person.send(early) fails e and e.message.contains("still spreading their points")
    }

    bo.send(submission(bo, id, bos_points))
    expect joined("Eve").send(early) fails e and e.kind is :not_found
  })
}

test "there are no terms where nothing is divided" {
  play(() => {
    Cast { mia, id, .. } = both_submitted(anns: [70, 30], bos: [30, 70])
    expect mia.send(proposing(mia, id, each(turns(7), Terms.words("Be kind.")))) fails e
      and e.message == "This settlement divides no issue, so it needs no terms."
  })
}

test "an ended case keeps its proposals and takes no more, and a copy of it has none" {
  play(() => {
    Cast { mia, ann, bo, id } = buy_out_proposed()
    ending = each("settled", "declined", "closed")
    match ending {
      "settled" => for side in [copy ann, copy bo] { side.send(accepting(side, id)) }
      "declined" => bo.send(declining(bo, id, ""))
      else => close_case(mia, id)
    }

    for person in [copy mia, ann, bo] {
      expect person.send(proposing(person, id, turns(7))) fails e and e.message.contains(ending)
      expect case_for(person, id).proposals.map(made => made.terms) == [buy_out("5000")]
    }

    if ending != "settled" {
      expect case_for(mia, mia.send(Server.decisions.start_again(id))).proposals.is_empty()
    }
  })
}

test "each person makes up to ten proposals in a case, and can then still answer" {
  play(() => {
    Cast { mia, ann, bo, id } = both_submitted()
    for days in 2..12 { bo.send(proposing(bo, id, turns(days))) }
    expect bo.send(proposing(bo, id, turns(12))) fails e
      and e.message == "You've made all 10 of your proposals in this case."
    ann.send(proposing(ann, id, turns(12)))
    mia.send(proposing(mia, id, turns(2)))  // Only the current terms can't be repeated.
    bo.send(each(accepting(bo, id), declining(bo, id, "")))
  })
}

test "the server refuses terms that no form would send" {
  play(() => {
    Cast { mia, id, .. } = both_submitted()
    long = "x".repeat(601)
    refused: List<Text> = [
      `{"split":{"sum":{"currency":"€","amount":"1.005"},"note":""}}`,
      `{"split":{"sum":{"currency":"€","amount":"1000000000"},"note":""}}`,
      `{"split":{"sum":{"currency":" ","amount":"5"},"note":""}}`,
      `{"turns":{"days":367,"note":""}}`,
      `{"turns":{"days":7,"note":"` + long + `"}}`,
      `{"words":"` + long + `"}`,
      `{"words":" "}`,
    ]
    for terms in refused { expect post_terms(mia, id, terms) == 400 }
    expect post_terms(mia, id, `{"split":{"sum":{"currency":"€€€€€","amount":"5"},"note":""}}`)
      == 200
  })
}

fn post_terms(person: TestClient, id: Str, terms: Str) -> Int {
  seen = "\{\"id\":\"{id}\",\"proposal_count\":0}"
  person.post("/_calls/proposals/add", "\{\"seen\":{seen},\"typed\":{terms}}").status()
}
