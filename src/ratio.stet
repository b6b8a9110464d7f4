// The arithmetic of fractions as it's taught at school, for claims to be written in. None of it
// runs.

// A Ratio is never reduced, so compare two with `equals`.
pub spec data Ratio { top: Int, bottom: Int }

pub spec fn whole(number: Int) -> Ratio { Ratio { top: number, bottom: 1 } }

// The result of dividing by zero equals nothing, not even itself.
pub spec fn Ratio.equals(self, other: Ratio) -> Bool {
  @bottom > 0 and other.bottom > 0 and @top * other.bottom == other.top * @bottom
}

pub spec fn Ratio.is_below(self, other: Ratio) -> Bool { @top * other.bottom < other.top * @bottom }

pub spec fn Ratio.plus(self, other: Ratio) -> Ratio {
  Ratio { top: @top * other.bottom + other.top * @bottom, bottom: @bottom * other.bottom }
}

pub spec fn Ratio.minus(self, other: Ratio) -> Ratio {
  Ratio { top: @top * other.bottom - other.top * @bottom, bottom: @bottom * other.bottom }
}

pub spec fn Ratio.times(self, other: Ratio) -> Ratio {
  Ratio { top: @top * other.top, bottom: @bottom * other.bottom }
}

pub spec fn Ratio.over(self, other: Ratio) -> Ratio {
  if other.top < 0 {
    Ratio { top: -@top * other.bottom, bottom: -@bottom * other.top }
  } else {
    Ratio { top: @top * other.bottom, bottom: @bottom * other.top }
  }
}

// The greatest whole number that isn't above this one.
pub spec fn Ratio.floor(self) -> Int {
  claim if @bottom > 0 { result * @bottom <= @top < (result + 1) * @bottom }

  if @bottom > 0 { @top.floor_div(@bottom) } else { 0 }
}

pub proof fn equals_have_one_floor(a: Ratio, b: Ratio) {
  claim if a.equals(b) { a.floor() == b.floor() }

  if a.equals(b) {
    equal_operands(a, whole(b.floor()), b, whole(b.floor()))
    equal_operands(a, whole(b.floor() + 1), b, whole(b.floor() + 1))
  }
}

pub proof fn equals_is_transitive(a: Ratio, b: Ratio, c: Ratio) {
  claim if a.equals(b) and b.equals(c) { a.equals(c) }
}

// Arithmetic doesn't depend on how its operands are written: 1/2 will do for 2/4.
pub proof fn equal_operands(a: Ratio, b: Ratio, same_a: Ratio, same_b: Ratio) {
  require a.equals(same_a), b.equals(same_b)
  claim a.plus(b).equals(same_a.plus(same_b))
  claim a.minus(b).equals(same_a.minus(same_b))
  claim a.times(b).equals(same_a.times(same_b))
  claim if b.top != 0 { a.over(b).equals(same_a.over(same_b)) }
  claim a.is_below(b) == same_a.is_below(same_b)
}
