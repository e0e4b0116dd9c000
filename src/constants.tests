// Helpers for tests that work with a schedule's constants.
import ./fraction { Fraction }

pub fn number(text: Str) -> Fraction {
  Fraction.parse(text) catch _ { panic("the test's constant is valid") }
}

// A Fraction isn't reduced to lowest terms, so `==` would tell 1/2 from 2/4.
pub fn is_same_number(first: Fraction, second: Fraction) -> Bool {
  first.is_at_most(second) and second.is_at_most(first)
}
