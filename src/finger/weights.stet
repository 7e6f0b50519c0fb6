// Paint in amounts that have fractions, for working out a change of size.

part of finger

// How much of each primary a spot should get.
data Weights { red: F64 = 0.0, yellow: F64 = 0.0, blue: F64 = 0.0 }

fn Weights.plus(self, other: Weights) -> Weights {
  Weights { red: @red + other.red, yellow: @yellow + other.yellow, blue: @blue + other.blue }
}

fn Weights.times(self, factor: F64) -> Weights {
  Weights { red: @red * factor, yellow: @yellow * factor, blue: @blue * factor }
}

fn Weights.times_each(self, factors: Weights) -> Weights {
  Weights { red: @red * factors.red, yellow: @yellow * factors.yellow, blue: @blue * factors.blue }
}

// Divides each primary by the other's. One that the other lacks comes out as 0.
fn Weights.divided_by(self, other: Weights) -> Weights {
  Weights {
    red: ratio(@red, other.red),
    yellow: ratio(@yellow, other.yellow),
    blue: ratio(@blue, other.blue),
  }
}

fn Weights.is_mud(self) -> Bool { @red > 0.0 and @yellow > 0.0 and @blue > 0.0 }

fn Weights.thickness(self) -> F64 { @red + @yellow + @blue }

// The share of a mixture that's its first primary. All of a streak's spots have the same primaries.
fn Weights.hue(self) -> F64 {
  ratio(if @red > 0.0 { @red } else { @yellow }, @thickness())
}

fn Weights.is_like(self, other: Weights) -> Bool {
  is_close(@red, other.red) and is_close(@yellow, other.yellow) and is_close(@blue, other.blue)
}

// A fingerprint's grooves have half of its paint, and they're well within this.
fn is_close(a: F64, b: F64) -> Bool { a <= 2.5 * b and b <= 2.5 * a }

fn ratio(amount: F64, total: F64) -> F64 {
  if total > 0.0 { amount / total } else { 0.0 }
}
