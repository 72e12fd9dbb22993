// Starts on a store that the last release without reconsiderations saved. Eva, its one manager,
// listed the usual factors, and decided these in order:
// - #1 has Late, is for R$ 50.000,00, and is refused.
// - #2 has Late and Assessed, is for R$ 6.000,00, and is refused, following #1.
// - #3 has Late, is for R$ 700,00, and is approved, overruling #1.
// - #4 has Late and Assessed, is for R$ 80,00, and is refused, following #2.
import test_tabs
import server/scenarios
import ./decisions
import ./main { play_on }
import ./helpers/screens { credit_totals }
import ./helpers/team { close_as, manager, reconsider, vote }

const saved = embed "earlier_data/"

test "decisions that an earlier release saved are in doubt too, and can be reconsidered"
    with scenarios, test_tabs {
  play_on(saved, () => {
    marta = manager()
    tab = marta.open_tab("/")
    expect credit_totals(tab) == [
      "R$ 700,00, in 1 credit, R$ 0,00 in doubt",
      "R$ 56.080,00, in 3 credits, R$ 56.000,00 in doubt",
    ]
    expect marta.send(Server.decisions.list()).map(it => it.ruling?.undermined_by)
      == [3, 3, none, none]

    expect [1, 2, 3, 4].map(number => reconsider(marta, number)) == [5, 6, 7, 8]
    vote(marta, 6, :refuse)
    close_as(marta, 6, :refuse)
    expect credit_totals(tab)[1] == "R$ 56.080,00, in 3 credits, R$ 50.000,00 in doubt"
  })
}
