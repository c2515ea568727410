// The bytecode's operators, on 64-bit signed integers.

pub type Operator =
  | add
  | sub
  | mul
  | div
  | rem
  | min
  | max
  | eq
  | ne
  | lt
  | le
  | gt
  | ge
  | both
  | either

// The ways that an operator can end a run. Passing the limit on backward jumps is reported as a
// fault too, but it's an Outcome of its own, `gave_up`.
pub table Fault    | description: Str {
  overflow         | "overflow"
  division_by_zero | "division by zero"
}

pub type Answer = number(Int) | fault(Fault)

pub fn Operator.apply(self, a: Int, b: Int) -> Answer {
  claim never panics
  claim match result {
    :number(n) => not divides_by_zero(self, b) and n == exact(self, a, b)
    :fault(:division_by_zero) => divides_by_zero(self, b)
    :fault(:overflow) => not divides_by_zero(self, b) and not fits(exact(self, a, b))
  }

  match self {
    :add => unless_overflow(a.checked_add(b))
    :sub => unless_overflow(a.checked_sub(b))
    :mul => unless_overflow(a.checked_mul(b))
    :div | :rem if b == 0 => :fault(:division_by_zero)
    :div => unless_overflow(a.checked_div(b))
    // The least Int divided by -1 overflows, but its remainder doesn't.
    :rem => :number(if b == -1 { 0 } else { a % b })
    :min => :number(min(a, b))
    :max => :number(max(a, b))
    :eq => :number(Int(a == b))
    :ne => :number(Int(a != b))
    :lt => :number(Int(a < b))
    :le => :number(Int(a <= b))
    :gt => :number(Int(a > b))
    :ge => :number(Int(a >= b))
    :both => :number(Int(a != 0 and b != 0))
    :either => :number(Int(a != 0 or b != 0))
  }
}

// Says whether it always gives 1 or 0.
pub fn Operator.is_test(self) -> Bool {
  self is :eq | :ne | :lt | :le | :gt | :ge | :both | :either
}

fn unless_overflow(checked: Int?) -> Answer {
  if checked is some(n) { :number(n) } else { :fault(:overflow) }
}

// What each operator means, on integers of any size.
spec fn exact(operator: Operator, a: Int, b: Int) -> Int {
  match operator {
    :add => a + b
    :sub => a - b
    :mul => a * b
    :div => if b == 0 { 0 } else { a / b }
    :rem => if b == 0 { 0 } else { a % b }
    :min => if a < b { a } else { b }
    :max => if a < b { b } else { a }
    :eq => if a == b { 1 } else { 0 }
    :ne => if a == b { 0 } else { 1 }
    :lt => if a < b { 1 } else { 0 }
    :le => if b < a { 0 } else { 1 }
    :gt => if b < a { 1 } else { 0 }
    :ge => if a < b { 0 } else { 1 }
    :both => if a == 0 or b == 0 { 0 } else { 1 }
    :either => if a == 0 and b == 0 { 0 } else { 1 }
  }
}

spec fn divides_by_zero(operator: Operator, b: Int) -> Bool { operator is :div | :rem and b == 0 }

spec fn fits(n: Int) -> Bool { -(1 << 63) <= n < 1 << 63 }
