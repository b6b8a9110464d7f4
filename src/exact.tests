// The model's fractions. They share no code with the program's.

// A fraction in lowest terms.
pub data Exact { top: i128, bottom: i128 }

pub fn exact(top: i128, bottom: i128 = 1) -> Exact {
  var factor = bottom, rest = if top < 0 { -top } else { top }
  while rest != 0 { (factor, rest) = (rest, factor % rest) }
  Exact { top: top / factor, bottom: bottom / factor }
}

pub fn Exact.plus(self, other: Exact) -> Exact {
  // The least common denominator keeps the products within an i128.
  ratio = exact(@bottom, other.bottom)
  exact(@top * ratio.bottom + other.top * ratio.top, @bottom * ratio.bottom)
}

pub fn Exact.minus(self, other: Exact) -> Exact { @plus(other.times(exact(-1))) }

pub fn Exact.times(self, other: Exact) -> Exact { exact(@top * other.top, @bottom * other.bottom) }

pub fn Exact.over(self, other: Exact) -> Exact {
  sign: i128 = if other.top < 0 { -1 } else { 1 }
  @times(exact(sign * other.bottom, sign * other.top))
}

pub fn Exact.is_below(self, other: Exact) -> Bool { @minus(other).top < 0 }

pub fn Exact.floor(self) -> i128 {
  @top / @bottom - if @top % @bottom < 0 { 1 } else { 0 }
}

pub fn Exact.ceiling(self) -> i128 {
  @floor() + if @bottom == 1 { 0 } else { 1 }
}

pub fn least(a: Exact, b: Exact) -> Exact {
  if a.is_below(b) { a } else { b }
}

pub fn greatest(a: Exact, b: Exact) -> Exact {
  if a.is_below(b) { b } else { a }
}
