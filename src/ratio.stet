// A gear ratio: the input's speed divided by the output's, as an exact fraction.

pub type Ratio { pub readonly numerator: Int, pub readonly denominator: Int } where denominator > 0

// Returns the fraction in its lowest terms.
pub fn Ratio.new(input_turns: Int, output_turns: Int) -> Ratio {
  require output_turns != 0
  claim result.numerator * output_turns == input_turns * result.denominator
  claim result.numerator.gcd(result.denominator) == 1

  divisor = input_turns.gcd(output_turns) * output_turns.sign()
  (numerator, denominator) = (input_turns / divisor, output_turns / divisor)

  // A factor that was left would make a common divisor greater than the greatest.
  spec greatest = input_turns.gcd(output_turns)
  spec left = numerator.gcd(denominator)
  proof product_divides(input_turns, greatest, numerator, left)
  proof product_divides(output_turns, greatest, denominator, left)
  prove 0 < greatest * left <= output_turns.abs()

  Ratio { numerator, denominator }
}

proof fn product_divides(whole: Int, divisor: Int, quotient: Int, factor: Int) {
  require divisor > 0, factor > 0, quotient % factor == 0
  require whole == quotient * divisor or whole == -quotient * divisor
  claim whole % (divisor * factor) == 0
}

pub fn Ratio.is_reverse(self) -> Bool { @numerator < 0 }

pub fn Ratio.to_float(self) -> F64 { F64(@numerator) / F64(@denominator) }

Ratio is Equal

Ratio is Shown {
  fn text(self) -> Text { "{@numerator}/{@denominator}" }
}

expect "{Ratio(100, 70)} {Ratio(66, -30)} {Ratio(-7, -7)}" == "10/7 -11/5 1/1"
