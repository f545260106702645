import ../reading/guesses
import ../reading/printout { Printout }

// What becomes of a cell, or "-" if the slip can't happen to it.
fn after(slip: Slip, cell: Str) -> Text {
  written_in = guesses.guess_notation(guesses.guess_kind([cell]), Printout { cells: [cell] })
  slip.apply(written_in.read(cell))?.pretty(years: :short) else "-"
}

expect after(:rounded(Rounding { places: 2, mode: :truncate }), "-12.349") == "−12.34"
expect after(:sign_lost, "-12.5") == "12.5"
expect after(:sign_lost, "12.5") == "12.5"
expect after(:sign_flipped, "12.5") == "−12.5"
expect after(:negative_as_zero, "-0.01") == "0"
expect after(:negative_as_zero, "0.01") == "0.01"
expect after(:blank_as_zero, "") == "0"
expect after(:overflowed(4), "12345.67") == "2,345.67"
expect after(:point_shifted(2), "12.34") == "1,234"
expect after(:sign_lost, "N/A") == "-"

test "a two-digit year falls on one side of the pivot or the other" {
  expect after(:century_guessed(50), "1949-12-31") == "2049-12-31"
  expect after(:century_guessed(50), "2050-01-01") == "1950-01-01"
  expect after(:century_guessed(0), "2000-01-01") == "1900-01-01"
  expect after(:century_guessed(100), "1999") == "2,099"
  expect after(:century_dropped, "2027-01-08") == "27-01-08"
  expect after(:century_guessed(50), "1949.5") == "-"
}

// 1900 wasn't a leap year, and there's no thirteenth month.
expect after(:century_guessed(0), "2000-02-29") == "-"
expect after(:day_month_swapped, "2027-01-13") == "-"
expect after(:day_month_swapped, "2027-01-08") == "2027-08-01"

expect after(:cut_short(4), "Zoë Ashworth") == "Zoë"
expect after(:upper_cased, "Zoë") == "ZOË"
expect after(:zeros_dropped, "00A10") == "A10"
