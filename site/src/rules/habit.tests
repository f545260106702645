import ../testing/runs { run_of }
import ./rounding { Mode }

const usage_times_rate = Formula.apply(:column(1), :multiply, :column(2))

fn cents(mode: Mode) -> Method { Method { rounding: Rounding { places: 2, mode } } }

const half_up_and_truncated = Both { legacy: cents(:half_up), replacement: cents(:truncate) }

// Each output is one record's usage, rate and charge.
fn verdict(habit: Habit, legacy: Str, replacement: Str) -> Text {
  header = "id,usage,rate,charge"
  record = run_of("{header} 1,{legacy}", "{header} 1,{replacement}").records[0]
  judged = habit.judge(record, 3)
  if judged != :contradicts { return judged.name }
  predicted = habit.predict(record, 3) else panic("a counterexample has a prediction")
  "expected {predicted.legacy.pretty(2)} and {predicted.replacement.pretty(2)}"
}

test "a slip goes in one direction, and close isn't good enough" {
  habit = Habit.slip(:replacement, :sign_lost)
  expect verdict(habit, "1,1,-5.25", "1,1,5.25") == "reproduces"
  expect verdict(habit, "1,1,5.25", "1,1,-5.25") == "silent"
  expect verdict(habit, "1,1,5.25", "1,1,5.25") == "silent"
  expect verdict(habit, "1,1,-5.25", "1,1,-5.25") == "expected −5.25 and 5.25"
  expect verdict(habit, "1,1,-5.25", "1,1,5.250000000000000001") == "expected −5.25 and 5.25"
}

test "a calculation has to reproduce both values" {
  habit = Habit.calculation(usage_times_rate, Both {
    legacy: cents(:half_up),
    replacement: cents(:truncate),
  })

  expect verdict(habit, "7,0.1437,1.01", "7,0.1437,1.00") == "reproduces"
  expect verdict(habit, "7,0.1437,1.01", "7,0.1437,1.01") == "expected 1.01 and 1.00"
  expect verdict(habit, "7,0.1437,1.02", "7,0.1437,1.00") == "expected 1.01 and 1.00"
}

test "a record that the old system rounded is a counterexample to its truncating" {
  habit = Habit.calculation(usage_times_rate, Both {
    legacy: cents(:truncate),
    replacement: cents(:half_up),
  })

  expect verdict(habit, "7,0.1437,1.01", "7,0.1437,1.01") == "expected 1.00 and 1.01"
}

test "rounding isn't blamed for a difference that comes from the inputs" {
  rounding = Habit.calculation(usage_times_rate, Both {
    legacy: cents(:half_up),
    replacement: cents(:truncate),
  })

  knock_on = Habit.knock_on(usage_times_rate, half_up_and_truncated)
  expect verdict(rounding, "7,0.1437,1.01", "10,0.1431,1.43") == "silent"
  expect verdict(knock_on, "7,0.1437,1.01", "10,0.1431,1.43") == "reproduces"
  expect verdict(knock_on, "7,0.1437,1.01", "7,0.1437,1.00") == "silent"
}

test "an input can be shortened before it's used" {
  shortcut = Shortcut { input: 2, rounding: Rounding { places: 3, mode: :truncate } }
  habit = Habit.calculation(usage_times_rate, Both {
    legacy: Method { ..cents(:half_up), shortcut },
    replacement: cents(:half_up),
  })

  expect verdict(habit, "1000,0.1437,143.00", "1000,0.1437,143.70") == "reproduces"
}

test "a column can't be explained by itself" {
  expect verdict(:knock_on(:column(3), half_up_and_truncated), "1,1,5.25", "1,1,9.99") == "silent"
}
