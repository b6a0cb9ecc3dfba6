// Expressions: their types, and their values at a zoom.
import ./selectors { Comparison }
import ./source { type_error, value_error }
import ./values { Type, Value }
import ./zooms { Zoom }

pub data Expression { offset: Size, form: Form }

// A run such as a + b - c is one list, so that a long one doesn't make a deep tree.
pub type Form =
  | literal(Value)
  | zoom
  | negate(Expression)
  | arithmetic(Expression, List<Operation>)
  | compare(Expression, Comparison, Expression)

pub data Operation { offset: Size, operator: Operator, operand: Expression }

pub table Operator | symbol: Str {
  add              | "+"
  subtract         | "-"
  multiply         | "*"
  divide           | "/"
}

// Fails unless the expression and all its parts are well typed. `user` is what needs the value.
pub fn Expression.check_type(self, wanted: Type, user: Str) fails source.Mistake {
  found = @infer_type()
  if found != wanted {
    fail type_error(@offset, "{user} needs {wanted.noun}, but this is {found.noun}")
  }
}

fn Expression.infer_type(self) -> Type {
  match @form {
    :literal(value) => value.type_of()
    :zoom => :number
    :negate(operand) => {
      operand.check_type(:number, "`-`")
      :number
    }
    :arithmetic(first, operations) => {
      first.check_type(:number, "`{operations[0].operator.symbol}`")
      for each in operations { each.operand.check_type(:number, "`{each.operator.symbol}`") }
      :number
    }
    :compare(left, comparison, right) => {
      left.check_type(:number, "`{comparison.symbol}`")
      right.check_type(:number, "`{comparison.symbol}`")
      :boolean
    }
  }
}

// The expression has to have passed `check_type`.
pub fn Expression.evaluate(self, zoom: Zoom) -> Value {
  match @form {
    :literal(value) => value
    :zoom => :number(F64(zoom))
    :negate(operand) => :number(-operand.number(zoom))
    :arithmetic(first, operations) => {
      var total = first.number(zoom)
      for operation in operations { total = operation.apply(total, zoom) }
      :number(total)
    }
    :compare(left, comparison, right) => {
      (a, b) = (left.number(zoom), right.number(zoom))
      order = if a < b { -1 } else if a > b { 1 } else { 0 }
      :boolean(comparison.holds(order, 0))
    }
  }
}

fn Expression.number(self, zoom: Zoom) -> F64 {
  :number(number) = @evaluate(zoom) else panic("the types were checked")
  number
}

fn Operation.apply(self, left: F64, zoom: Zoom) -> F64 {
  right = @operand.number(zoom)
  if @operator is :divide and right == 0.0 {
    fail value_error(@offset, "this divides by zero at zoom {zoom}")
  }

  answer = match @operator {
    :add => left + right
    :subtract => left - right
    :multiply => left * right
    :divide => left / right
  }

  finite(answer, @offset, zoom)
}

fn finite(number: F64, offset: Size, zoom: Zoom) -> F64 {
  if not number.is_finite() {
    fail value_error(offset, "this has no finite value at zoom {zoom}")
  }

  number
}
