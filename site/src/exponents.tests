// Amounts that are printed with an exponent, as 1.0E7 is.
import test_tabs
import ./helpers { run_of }
import ./reading/pairing { Treatment }
import ./scenes { headline, open_with, rows, show }

test "amounts with exponents are compared and added up as numbers, unasked" with test_tabs {
  tab = open_with(
    "id,bal 1,10000000.00 2,0.0001 3,0.00 4,-12345678.90 5,25000000.00 6,5.00",
    "id,bal 1,1.0E7 2,1.0e-4 3,0E-8 4,-1.23456789E+7 5,2.500000001E7 6,5.0",
  )
  expect headline(tab) == "1 unexplained"

  // The column is shown to four places, as 0.0001 needs.
  show(tab, "Unexplained")
  expect rows(tab, ".cells") == ["5 | 25,000,000.0000 | 25,000,000.0100 | +0.0100"]
  show(tab, "Totals")
  expect rows(tab, ".sums")[0].starts_with("bal | 22,654,326.1001 | 22,654,326.1101 | +0.0100 |")
}

fn agree(legacy: Str, replacement: Str, treatment: Treatment) -> Bool {
  paired = run_of("id|bal 1|{legacy}", "id|bal 1|{replacement}", treatments: [
    ("id", :identifier),
    ("bal", treatment),
  ])
  paired.mismatches.is_empty()
}

test agree {
  "9.99999999999999E14", "999999999999999", :number => true
  "1E-18", "0.000000000000000001", :number          => true
  "1,5E3", "1500,00", :number                       => true
  "12E3", "12000", :number                          => false
  "1E15", "0", :number                              => false
  "1E-19", "0", :number                             => false
  "1E999999999", "0", :number                       => false
  "1E2", "100", :text                               => false
}
