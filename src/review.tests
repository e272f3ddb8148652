import tasks
import server/scenarios { TestClient }
import ./access { SheetAction }
import ./account { joined, signed_in }
import ./main { play }
import ./mill {
  accept_sheet, add_silo, as_seen, correct_depth, hand_in_sheet, return_sheet, shown_sheet,
}
import ./sheets

test "the head miller never accepts figures that they haven't seen" with scenarios {
  play(() => {
    (miller, ann) = (signed_in("admin"), joined("ann"))
    number = hand_in_sheet(ann, add_silo(miller, "North"), 10)
    seen = as_seen(miller, number)
    correct_depth(ann, number, 2)
    expect miller.send(Server.review.accept(seen)) fails e and e.code == "changed_elsewhere"
    expect shown_sheet(ann, number).status is :waiting
  })
}

test "an accepted sheet has to be returned before it's corrected" with scenarios {
  play(() => {
    (miller, ann) = (signed_in("admin"), joined("ann"))
    number = hand_in_sheet(ann, add_silo(miller, "North"), 10)
    accept_sheet(miller, number)
    expect correct_depth(ann, number, 11) fails e
      and e.message == "This sheet has been accepted. Ask the head miller to return it."
    return_sheet(miller, number)
    correct_depth(ann, number, 11)
    expect shown_sheet(ann, number).status is :waiting
    expect shown_sheet(ann, number).figures.depth == 11
  })
}

test "if a sheet is accepted and withdrawn at once, just one of those happens" with scenarios {
  play(() => {
    simulate(only: [], () => {
      (miller, ann) = (signed_in("admin"), joined("ann"))
      seen = as_seen(miller, hand_in_sheet(ann, add_silo(miller, "North"), 10))
      moves = [(miller, Server.review.accept(seen)), (copy ann, Server.sheets.withdraw(seen))]
      worked = tasks.map_index(2, i => moves[i].0.post_call(moves[i].1).status() < 300)
      expect worked[0] != worked[1]
      expect shown_sheet(ann, 1).status == if worked[0] { :accepted } else { :withdrawn }
    })
  })
}

test "a sheet is accepted once, even if the server crashes or its disk fails" with scenarios {
  play(() => {
    miller = signed_in("admin")
    seen = as_seen(miller, hand_in_sheet(miller, add_silo(miller, "North"), 10))
    same_call = miller.with_header("idempotency-key", "accepting")
    _ = simulate(() => same_call.post_call(Server.review.accept(seen)))
    same_call.send(Server.review.accept(seen))
    expect miller.send(Server.sheets.details(1)).history.size == 2
  })
}

fn act(person: TestClient, action: SheetAction, number: Int) {
  match action {
    :correct => correct_depth(person, number, 12)
    :withdraw => person.send(Server.sheets.withdraw(as_seen(person, number)))
    :accept => accept_sheet(person, number)
    :send_back => return_sheet(person, number)
  }
}

// What may be done to Ann's sheet, after the head miller or Ann has done `last` to it.
table expected_actions(person: Str, last: SheetAction) -> List<SheetAction> {
  "ann"    | :correct or :send_back => [:correct, :withdraw]
  "miller" | :correct               => [:accept, :send_back]
  "miller" | :send_back             => [:withdraw]
  "miller" | :accept                => [:send_back]
  _        | _                      => []
}

test "each person is offered what they may do to a sheet, and refused the rest" with scenarios {
  set_time_limit(2m)
  play(() => {
    (miller, ann, bo) = (signed_in("admin"), joined("ann"), joined("bo"))
    north = add_silo(miller, "North")
    for (name, person) in [("miller", copy miller), ("ann", copy ann), ("bo", bo)] {
      for last in SheetAction.all {
        number = hand_in_sheet(ann, north, 10)
        act(if last is :correct | :withdraw { ann } else { miller }, last, number)
        expected = expected_actions(name, last)
        expect shown_sheet(person, number).actions == expected
        for action in SheetAction.all.filter(it => not expected.has(it)) {
          expect act(person, action, number) fails e and e.kind is :forbidden
        }
      }
    }
  })
}
