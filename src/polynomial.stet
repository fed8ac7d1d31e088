// Polynomials in A, with whole coefficients and with powers that may be negative.

// `terms` maps each power to its coefficient.
pub type Polynomial { terms: Map<Int, Int> = Map() }
  // So equal polynomials have the same terms.
  claim every _, coefficient in @terms { coefficient != 0 }

pub fn zero() -> Polynomial { Polynomial {} }
pub fn one() -> Polynomial { Polynomial { terms: Map.of_pairs([(0, 1)]) } }

pub fn Polynomial.coefficient(self, power: Int) -> Int { @terms.get(power) else 0 }

spec fn is_int(n: Int) -> Bool { Int.min_value() <= n <= Int.max_value() }

// The coefficient of any power, even one that's too large for an Int.
pub spec fn exact(polynomial: Polynomial, power: Int) -> Int {
  if is_int(power) { polynomial.terms.get(power) else 0 } else { 0 }
}

// No term has a power that's further than this from 0.
pub spec fn is_within(polynomial: Polynomial, reach: Int) -> Bool {
  every power: Int { -reach <= power <= reach or exact(polynomial, power) == 0 }
}

// No coefficient is further than this from 0.
pub spec fn is_below(polynomial: Polynomial, limit: Int) -> Bool {
  every power: Int { -limit <= exact(polynomial, power) <= limit }
}

proof fn few_terms(polynomial: Polynomial) {
  claim if is_within(polynomial, 1000) { polynomial.terms.size <= 2001 }

  if is_within(polynomial, 1000) {
    pigeonhole_in_range(polynomial.terms.entry_list(), term => term.key, -1000, 1001)
  }
}

// Adds `other` times `factor` times A to the power `shift`.
pub fn Polynomial.add_multiple(edit self, other: Polynomial, factor: Int, shift: Int) {
  claim every power: Int {
    exact(self, power) == exact(old self, power) + factor * exact(other, power - shift)
  }

  for power, coefficient in other.terms {
    invariant every each: Int {
      exact(self, each)
        == exact(old self, each)
          + if is_int(each - shift) and _rest.has(each - shift) {
            0
          } else {
            factor * exact(other, each - shift)
          }
    }

    proof few_terms(self)
    sum = @coefficient(power + shift) + factor * coefficient
    if sum == 0 { _ = @terms.swap_remove(power + shift) } else { @terms[power + shift] = sum }
  }
}

// Returns the polynomial with 1/A in place of A.
pub fn Polynomial.mirrored(self) -> Polynomial {
  claim every power: Int { exact(result, power) == exact(self, -power) }

  var mirror = Polynomial {}
  for power, coefficient in @terms {
    invariant every each: Int {
      exact(mirror, each) == if is_int(-each) and _rest.has(-each) { 0 } else { exact(self, -each) }
    }

    mirror.terms[-power] = coefficient
  }

  mirror
}

// Returns the terms as they're written, the highest power first, as in "A^7", "- 2A" and "+ 1".
pub fn Polynomial.written_terms(self) -> List<Text> { @written_with(power => raised("A", power)) }

// `variable` writes a power of A that isn't 0.
fn Polynomial.written_with(self, variable: fn(Int) -> Text) -> List<Text> {
  if @terms.is_empty() { return ["0"] }
  var written = List<Text>()
  for power in @terms.keys().sorted().reversed() {
    coefficient = @terms[power]
    sign = match (written.is_empty(), coefficient < 0) {
      (true, false) => ""
      (true, true) => "-"
      (false, false) => "+ "
      (false, true) => "- "
    }

    number = if coefficient.abs() == 1 and power != 0 { "" } else { "{coefficient.abs()}" }
    written.push(sign + number + if power == 0 { "" } else { variable(power) })
  }

  written
}

pub fn Polynomial.text(self) -> Text { @written_terms().join(" ") }

// Writes t for A^-4, so the lowest power of t comes first.
pub fn Polynomial.text_in_t(self) -> Text {
  terms = @written_with(power => {
    common = power.gcd(4)
    if common == 4 { raised("t", -power / 4) } else { "t^({-power / common}/{4 / common})" }
  })

  terms.join(" ")
}

fn raised(letter: Str, power: Int) -> Text {
  if power == 1 { letter } else { "{letter}^{power}" }
}

test "terms are written from the highest power down, and those that cancel are dropped" {
  var sum = zero()
  expect sum.text() == "0"
  for (factor, power) in [(1, -3), (-1, 0), (5, 2), (-2, 1), (-1, 4), (-5, 2)] {
    sum.add_multiple(one(), factor, power)
  }

  expect sum.text() == "-A^4 - 2A - 1 + A^-3"
  expect sum.mirrored().text() == "A^3 - 1 - 2A^-1 - A^-4"
}

test "in t, terms are written from the lowest power up, with halves in parentheses" {
  var sum = zero()
  for (factor, power) in [(1, -8), (-1, -4), (3, -2), (-1, 0), (1, 2), (-2, 4), (-1, 14)] {
    sum.add_multiple(one(), factor, power)
  }

  expect sum.text_in_t() == "-t^(-7/2) - 2t^-1 + t^(-1/2) - 1 + 3t^(1/2) - t + t^2"
}
