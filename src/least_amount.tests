// A credit has to be for at least R$ 0,01, unless it was saved for 0,00 before that was so.
import test_tabs { css }
import server/scenarios
import ./cases
import ./main { play, play_on }
import ./helpers/team {
  close_as, manager, manager_with_factors, reconsider, revise, vote, whole_reais,
}

with scenarios, test_tabs

const amount_field = "Credit at stake (R$)"
const too_little = "The credit has to be at least R$ 0,01."

test "a case can't be opened for nothing or edited to it, and the form keeps what was typed" {
  play(() => {
    marta = manager_with_factors()
    tab = marta.open_tab("/new-case")
    tab.type("Title", "Oil")
    tab.type("State", "Bahia")
    tab.click("Used up")
    for nothing in ["0", "0,00", "R$ 0,0"] {
      tab.type(amount_field, nothing)
      tab.click("Open the vote")
      expect tab.texts(css(".field-error")) == [too_little]
      expect tab.value(amount_field) == nothing and tab.value("Title") == "Oil"
      expect tab.is_checked("Used up")
    }

    tab.type(amount_field, "0,01")
    tab.click("Open the vote")
    expect tab.has_text(css("hgroup"), "#1 · Bahia · R$ 0,01")

    tab.click("Edit")
    tab.type(amount_field, "0,00")
    tab.click("Save")
    expect tab.texts(css(".field-error")) == [too_little] and tab.value(amount_field) == "0,00"
    expect marta.send(Server.cases.one(1)).description.amount.centavos == 1
  })
}

// The last release that allowed it saved this store. Its one factor is Used up, which both cases
// have. #1 was approved and #2 is open, and each is for 0,00.
const saved_for_zero = embed "zero_data/"

test "a case that was saved for 0,00 can be retitled, voted on, closed and reconsidered" {
  play_on(saved_for_zero, () => {
    marta = manager()
    tab = marta.open_tab("/cases/2/edit")
    tab.type("Title", "Mittens")
    tab.click("Save")
    expect tab.texts(css("h1")) == ["Mittens"]
    vote(marta, 2, :approve)
    close_as(marta, 2, :approve)

    expect reconsider(marta, 1) == 3
    revise(marta, 3, it => { it.title = "Cutting oil" })
    expect [1, 2, 3].all(
      number => marta.send(Server.cases.one(number)).description.amount.centavos == 0
    )
  })
}

test "a case that was saved for 0,00 keeps it through other edits, but can't go back to it" {
  play_on(saved_for_zero, () => {
    marta = manager()
    revise(marta, 2, it => { it.uf = :ba })
    revise(marta, 2, it => { it.amount = whole_reais(5) })
    expect revise(marta, 2, it => { it.amount = whole_reais(0) }) fails e
      and e.message == too_little
  })
}
