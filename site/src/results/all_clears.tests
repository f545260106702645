import test_tabs { css }
import ../testing/runs { run_of }
import ../testing/scenes { all_clears, open_with, rerun, set_columns }

test "an all-clear gives each of its cautions, in order" with test_tabs {
  fees = "id,fee 1,10.00 2,20.00"
  tab = open_with(fees, fees)
  set_columns(tab, [("Tolerance for fee", "0.01")])
  rerun(tab, "acct,fee,note 1,10.37,x 2,20.00,y", "acct,fee 1,10.38 2,20.00")

  guess = "Pairing by acct is a guess, and differences in acct wouldn’t show as mismatches."
  expect tab.texts(css(".done h2")) == ["Nothing is unexplained"]
  expect all_clears(tab) == [
    "1 mismatch was tolerated.",
    "That’s only for the columns that were compared.",
    guess,
    "Nothing is unexplained in the columns that were compared. 1 mismatch was tolerated. {guess}",
  ]
}

test "no all-clear leaves out a caution, or gives one that isn't called for" {
  (is_tolerated, is_partial, is_guess) = (each(false, true), each(false, true), each(false, true))
  paired = run_of(
    if is_partial { "id,fee,note 1,10.00,x" } else { "id,fee 1,10.00" },
    if is_tolerated { "id,fee 1,10.01" } else { "id,fee 1,10.00" },
    treatments: if is_guess { [] } else { [("id", :identifier)] },
    tolerances: [("fee", "0.01")],
  )

  said = each(AllClear.all).sentences(paired, ledger.tally(paired, []))
  expect ["was tolerated", "that were compared", "is a guess"].map(
    caution => said.count(it => it.contains(caution))
  ) == [is_tolerated, is_partial, is_guess].map(it => Int(it))
}
