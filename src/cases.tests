import server/scenarios { anonymous, kill, start }
import ./account { joined }
import ./main { play }
import ./team { bad_invoice, described, late, manager_with_factors, open_case, report, used_up }
import ./factors

test "a case is saved in its author's name, with each factor once and in order" with scenarios {
  play(() => {
    (marta, ana) = (manager_with_factors(), joined("ana"))
    number = open_case(ana, "Lubricant", [late, report, bad_invoice, used_up, report])
    file = marta.send(Server.cases.one(number))
    expect number == 1 and file.author == "ana"
    expect file.description == described("Lubricant", [used_up, report, bad_invoice, late])
    expect anonymous().send(Server.cases.one(number)) fails e and e.kind is :signed_out
    expect ana.send(Server.cases.one(2)) fails e and e.message == "There's no case #2."
  })
}

test "a case needs factors that are on the list, on their own side and in use" with scenarios {
  play(() => {
    marta = manager_with_factors()
    expect open_case(marta, "None", []) fails e and e.message.starts_with("Tick at least one")
    for facts in [
      Facts { favorable: [late] },
      Facts { unfavorable: [used_up] },
      Facts { favorable: [99] },
    ] {
      expect marta.send(Server.cases.open(Description { ..described("Odd", []), facts })) fails e
        and e.message == "One of those factors isn't on the list."
    }

    marta.send(Server.factors.set_retired(late, true))
    expect open_case(marta, "Old", [report, late]) fails e
      and e.message == "“Late” has been retired. Untick it to go on."
  })
}

test "a case is opened once, even if it's sent again after the server is killed" with scenarios {
  play(() => {
    marta = manager_with_factors()
    same_call = marta.with_header("idempotency-key", "k1")
    expect open_case(same_call, "Lubricant", [used_up]) == 1
    kill()
    start([])
    expect open_case(same_call, "Lubricant", [used_up]) == 1
    expect open_case(marta, "Freight", [report]) == 2
  })
}
