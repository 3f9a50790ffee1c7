// A gear ratio: the input's speed divided by the output's, as an exact fraction.

pub type Ratio { pub readonly numerator: Int, pub readonly denominator: Int } where denominator > 0

// Returns the fraction in its lowest terms.
pub fn Ratio.new(input_turns: Int, output_turns: Int) -> Ratio {
  require output_turns != 0
  claim result.numerator * output_turns == input_turns * result.denominator

  divisor = input_turns.gcd(output_turns) * output_turns.sign()
  Ratio { numerator: input_turns / divisor, denominator: output_turns / divisor }
}

pub fn Ratio.is_reverse(self) -> Bool { @numerator < 0 }

pub fn Ratio.to_float(self) -> F64 { F64(@numerator) / F64(@denominator) }

Ratio is Equal

Ratio is Shown {
  fn text(self) -> Text { "{@numerator}/{@denominator}" }
}

expect "{Ratio(100, 70)} {Ratio(66, -30)} {Ratio(-7, -7)}" == "10/7 -11/5 1/1"
