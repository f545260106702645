import test_tabs { css }
import ../testing/scenes { all_clears, open_with, rerun, set_columns }

test "an all-clear gives each of its cautions, in order" with test_tabs {
  fees = "id,fee 1,10.00 2,20.00"
  tab = open_with(fees, fees)
  set_columns(tab, [("Tolerance for fee", "0.01")])
  rerun(tab, "acct,fee,note 1,10.37,x 2,20.00,y", "acct,fee 1,10.38 2,20.00")

  guess = "Pairing by acct is a guess, and differences in acct wouldn’t show as mismatches."
  expect tab.texts(css(".done h2")) == ["Nothing is unexplained"]
  expect all_clears(tab) == [
    "1 mismatch was tolerated.",
    "That’s only for the columns that were compared.",
    guess,
    "Nothing is unexplained in the columns that were compared. 1 mismatch was tolerated. {guess}",
  ]
}
