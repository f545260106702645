// The ways in which a system can get rid of the digits that it has no room for.

// When two modes fit the same evidence, the earlier and more common one is proposed.
pub table Mode | verb: Str {
  half_up      | "rounds half up"
  truncate     | "truncates"
  half_even    | "rounds half-even"
  half_down    | "rounds half down"
  half_ceiling | "rounds halves toward +∞"
  floor        | "rounds toward −∞"
  up           | "rounds away from zero"
  ceiling      | "rounds toward +∞"
}

// Each mode's textbook definition: whether it rounds `top / bottom` to this whole number.
pub spec fn Mode.gives(self, whole: Int, top: Int, bottom: Int) -> Bool {
  error = whole * bottom - top
  outward = if top < 0 { -error } else { error }
  -bottom < error < bottom and match self {
    :truncate => outward <= 0
    :up => outward >= 0
    :floor => error <= 0
    :ceiling => error >= 0
    :half_up => -bottom < 2 * outward <= bottom
    :half_down => -bottom <= 2 * outward < bottom
    :half_ceiling => -bottom < 2 * error <= bottom
    :half_even => -bottom < 2 * error < bottom
      or ((2 * error == bottom or 2 * error == -bottom) and whole % 2 == 0)
  }
}

// Returns `top / bottom` as a whole number.
pub fn divide(top: i128, bottom: i128, mode: Mode) -> i128 {
  require bottom > 0
  claim mode.gives(result, top, bottom)

  below = top.floor_div(bottom)
  behind = top.floor_mod(bottom)
  if behind == 0 { return below }

  ahead = bottom - behind
  goes_above = match mode {
    :truncate => top < 0
    :up => top > 0
    :floor => false
    :ceiling => true
    _ if behind != ahead => behind > ahead
    :half_up => top > 0
    :half_down => top < 0
    :half_ceiling => true
    :half_even => below % 2 != 0
  }

  if goes_above { below + 1 } else { below }
}

// A mode's definition leaves no choice, so a claim that uses it fixes the answer.
pub proof fn has_one_answer(mode: Mode, one: Int, other: Int, top: Int, bottom: Int) {
  require mode.gives(one, top, bottom) and mode.gives(other, top, bottom)
  claim one == other
}

// Equal fractions round alike.
pub proof fn ignores_scale(
  mode: Mode,
  whole: Int,
  top: Int,
  bottom: Int,
  new_top: Int,
  new_bottom: Int,
) {
  require mode.gives(whole, top, bottom) and new_bottom > 0 and top * new_bottom == new_top * bottom
  claim mode.gives(whole, new_top, new_bottom)
}
