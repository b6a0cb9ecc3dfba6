// For tests: draws whole expressions as tokens, and has a model of their types and values that's
// written from README.md. It calls none of the program's code.
import random { Rng }
import ./layouts { one_of }

pub type Sort = number | color | text | truth
pub type Known = number(F64) | color([Int; 4]) | text(Text) | truth(Bool)

// `start` is the index of the term's first token, which may be a parenthesis.
pub data Term { start: Size, shape: Shape }

// A curve is a call whose values have zooms. An operator has the index of its token.
pub type Shape =
  | literal(Known)
  | zoom
  | reading(Sort, Known?)
  | negate(Term)
  | binary(Term, symbol: Text, token: Size, Term)
  | call(name: Text, List<Term>)
  | curve(base: F64?, zooms: List<Int>, List<Term>)

// The model's mistake, at the token with this index.
pub data Flaw { title: Text, token: Size }

// `slips` is the chance that a term has the wrong type, or a call the wrong number of arguments.
// If `reads` is set, a term may read `attributes`.
pub data Writer { rng: Rng, slips: F64, reads: Bool = false, tokens: List<Text> = [] }

pub const attributes =
  `{"half": 0.5, "level": "-03", "huge": 1e400, "ref": "2;3", "tint": "Navy", "lit": true}`

const comparisons: List<Text> = ["=", "!=", "<", "<=", ">", ">="]

// A higher level binds more tightly.
const comparison_level = 0
const sum_level = 1
const product_level = 2
const operand_level = 3

pub fn Writer.pick<T: Copy>(edit self, items: [T]) -> T { one_of(edit @rng, items) }

// Writes a term that binds at least as tightly as `level`, with few parentheses to spare.
pub fn Writer.term(edit self, wanted: Sort, depth: Int, level: Int = comparison_level) -> Term {
  sort = if @rng.chance(@slips) { @pick(Sort.all) } else { wanted }
  start = @tokens.size
  own_level = match sort {
    :number if depth > 0 => @pick([sum_level, product_level, operand_level])
    :truth if depth > 0 => @pick([comparison_level, operand_level])
    else => operand_level
  }

  is_wrapped = own_level < level or @rng.chance(0.1)
  if is_wrapped { @tokens.push("(") }
  shape = if own_level == operand_level { @operand(sort, depth) } else { @binary(own_level, depth) }
  if is_wrapped { @tokens.push(")") }
  Term { start, shape }
}

fn Writer.binary(edit self, level: Int, depth: Int) -> Shape {
  symbols: List<Text> = if level == comparison_level {
    comparisons
  } else if level == sum_level {
    ["+", "-"]
  } else {
    ["*", "/"]
  }

  left = @term(:number, depth - 1, max(level, sum_level))
  (symbol, token) = (@pick(symbols), @tokens.size)
  @tokens.push(symbol)
  :binary(left, symbol, token, @term(:number, depth - 1, level + 1))
}

fn Writer.operand(edit self, sort: Sort, depth: Int) -> Shape {
  can_blend = sort is :number | :color
  match if depth > 0 { @rng.below(9) } else { 8 } {
    0 => @call("if", [:truth, sort, sort], depth)
    1 => @curve("step", sort, depth)
    2 if can_blend => @curve(@pick<Text>(["linear", "exponential"]), sort, depth)
    3 if can_blend or @rng.chance(@slips) => @call("mix", [sort, sort, :number], depth)
    4 if sort is :number => @call(@pick<Text>(["min", "max", "pow"]), [:number, :number], depth)
    5 if sort is :number => @call("round", [:number], depth)
    6 if sort is :number => {
      @tokens.push("-")
      :negate(@term(:number, depth - 1, operand_level))
    }
    4 | 5 if sort is :text =>
      @call("join", List.filled_by(@rng.between(1, 3), _ => @pick([Sort.text, :number])), depth)
    7 => @call("first", List.filled(@rng.between(2, 3), sort), depth)
    else => @leaf(sort)
  }
}

fn Writer.leaf(edit self, sort: Sort) -> Shape {
  (token, shape): (Text, Shape) = match sort {
    :number | :color | :text if @reads and @rng.chance(0.4) => {
      (call, known) = @pick(readings(sort))
      (call, :reading(sort, known))
    }
    :number if @rng.chance(0.3) => ("zoom", :zoom)
    :number => {
      number = @pick([0.0, 0.1, 0.25, 0.5, 0.75, 1.0, 1.0004, 2.0, 2.5, 3.0, 10.0, 1e200])
      (number.without_exponent(), :literal(:number(number)))
    }
    :color => @pick<(Text, Shape)>([
      ("#f80", :literal(:color([255, 136, 0, 255]))),
      ("#01FE7f40", :literal(:color([1, 254, 127, 64]))),
      ("#1230", :literal(:color([17, 34, 51, 0]))),
      ("Navy", :literal(:color([0, 0, 128, 255]))),
    ])
    :text => @pick<(Text, Shape)>([
      (`"dot"`, :literal(:text("dot"))),
      (`"\u00e9 東;)"`, :literal(:text("é 東;)"))),
    ])
    :truth => {
      truth = @rng.chance(0.5)
      ("{truth}", :literal(:truth(truth)))
    }
  }

  @tokens.push(token)
  shape
}

fn readings(sort: Sort) -> List<(Text, Known?)> {
  match sort {
    :number => [
      ("number(half)", :number(0.5)),
      (`number("half")`, :number(0.5)),
      ("number(level)", :number(-3.0)),
      ("number(huge)", none),
      ("number(ref)", none),
      ("number(gone)", none),
    ]
    :color => [
      ("color(tint)", :color([0, 0, 128, 255])),
      ("color(ref)", none),
      ("color(gone)", none),
    ]
    else => [
      ("text(level)", :text("-03")),
      ("text(half)", :text("0.5")),
      ("text(lit)", :text("true")),
      ("text(ref)", :text("2;3")),
      ("text(huge)", none),
      ("text(gone)", none),
    ]
  }
}

pub fn is_reading(token: Str) -> Bool { token.cut('(') is ("text" | "number" | "color", some(_)) }

pub fn is_missing(token: Str) -> Bool { token.ends_with("(gone)") }

// The token reads an attribute that's there, but can't be read that way.
pub fn is_unreadable(token: Str) -> Bool {
  not is_missing(token)
    and Sort.all.any(sort => readings(sort).any(each => each.0 == token and each.1 is none))
}

fn Writer.call(edit self, name: Str, sorts: [Sort], depth: Int) -> Shape {
  count = if @rng.chance(@slips) { @rng.between(1, 4) } else { sorts.size }
  var arguments = List<Term>()
  for index in 0..count {
    @tokens.push(if index == 0 { "{name}(" } else { "," })
    arguments.push(@term(sorts[index % sorts.size], depth - 1))
  }

  @tokens.push(")")
  :call(name, arguments)
}

fn Writer.curve(edit self, name: Str, sort: Sort, depth: Int) -> Shape {
  @tokens.push("{name}(")
  var base: F64? = if name == "linear" { 1.0 } else { none }
  if name == "exponential" {
    drawn = @pick([0.5, 1.0, 1.5, 3.0])
    @tokens += ["{drawn}", ","]
    base = drawn
  }

  zooms = @rng.sample(List.filled_by(23, zoom => zoom), @rng.between(1, 3)).sorted()
  var values = List<Term>()
  for zoom in zooms {
    if not values.is_empty() { @tokens.push(",") }
    @tokens += ["{zoom}", ":"]
    values.push(@term(sort, depth - 1))
  }

  @tokens.push(")")
  :curve(base, zooms, values)
}

// Fails at the first term, from the left and from the inside out, that has the wrong type.
pub fn Term.must_be(self, sorts: [Sort]) -> Sort fails Flaw {
  found: Sort = match @shape {
    :literal(:number(_)) | :zoom => :number
    :literal(:color(_)) => :color
    :literal(:text(_)) => :text
    :literal(:truth(_)) => :truth
    :reading(sort, _) => sort
    :negate(operand) => operand.must_be([:number])
    :binary(left, symbol, _, right) => {
      for side in [left, right] { _ = side.must_be([:number]) }
      if comparisons.has(symbol) { :truth } else { :number }
    }
    :call(name, arguments) => match (name[..], arguments[..]) {
      ("round", [a]) => a.must_be([:number])
      ("min" | "max" | "pow", [a, b]) => b.must_be([a.must_be([:number])])
      ("if", [condition, a, b]) => {
        _ = condition.must_be([:truth])
        b.must_be([a.must_be(Sort.all)])
      }
      ("mix", [a, b, share]) => {
        common = b.must_be([a.must_be([:number, :color])])
        _ = share.must_be([:number])
        common
      }
      ("join", _) => {
        for argument in arguments { _ = argument.must_be([:text, :number]) }
        :text
      }
      ("first", [a, _, ..]) => {
        common = a.must_be(Sort.all)
        for argument in arguments { _ = argument.must_be([common]) }
        common
      }
      else => fail Flaw { title: "type error", token: @start }
    }
    :curve(base, _, values) => {
      common = values[0].must_be(if base is none { Sort.all } else { [:number, :color] })
      for value in values[1..] { _ = value.must_be([common]) }
      common
    }
  }

  if not sorts.has(found) { fail Flaw { title: "type error", token: @start } }
  found
}

// `reads` says that the declaration reads an attribute. Then a flaw means that there's no value.
pub fn Term.value(self, zoom: Int, reads: Bool = false) -> Known fails Flaw {
  match @shape {
    :literal(known) => known
    :zoom => :number(F64(zoom))
    :reading(_, known) => known else fail Flaw { title: "no value", token: @start }
    :negate(operand) => :number(-operand.number(zoom, reads))
    :binary(left, symbol, token, right) =>
      operate(left.number(zoom, reads), symbol, right.number(zoom, reads), token)
    :call(name, arguments) => match (name[..], arguments[..]) {
      ("round", [a]) => :number(a.number(zoom, reads).round())
      ("min", [a, b]) => :number(min(a.number(zoom, reads), b.number(zoom, reads)))
      ("max", [a, b]) => :number(max(a.number(zoom, reads), b.number(zoom, reads)))
      ("pow", [a, b]) => finite(a.number(zoom, reads).pow(b.number(zoom, reads)), @start)
      ("if", [condition, a, b]) => if condition.value(zoom, reads) == :truth(true) {
        a.value(zoom, reads)
      } else {
        b.value(zoom, reads)
      }
      ("mix", [a, b, last]) => {
        (from, to, share) = (a.value(zoom, reads), b.value(zoom, reads), last.number(zoom, reads))
        if share <= -0.0005 or share >= 1.0005 {
          fail Flaw { title: "value error", token: last.start }
        }

        mix(from, to, share.clamp(0.0, 1.0), 1.0)
      }
      ("join", _) => :text(arguments.map(each => written(each.value(zoom, reads))).join(""))
      ("first", _) if reads => {
        found = arguments.filter_map(each => each.value_if_any(zoom))
        found.first() else fail Flaw { title: "no value", token: @start }
      }
      ("first", _) => arguments.map(each => each.value(zoom, reads))[0]
      else => panic("the types were checked")
    }
    :curve(base, zooms, values) => {
      passed = zooms.count(stop => stop <= zoom)
      from = values[max(passed - 1, 0)].value(zoom, reads)
      ratio = base else return from
      if passed == 0 or passed == zooms.size or zooms.has(zoom) { return from }

      changes = List.filled_by(zooms[passed] - zooms[passed - 1], level => ratio.powi(level))
      mix(
        from,
        values[passed].value(zoom, reads),
        changes[..zoom - zooms[passed - 1]].sum(),
        changes.sum(),
      )
    }
  }
}

pub fn Term.value_if_any(self, zoom: Int) -> Known? {
  @value(zoom, true) catch _ { return none }
}

fn Term.number(self, zoom: Int, reads: Bool) -> F64 {
  :number(number) = @value(zoom, reads) else panic("the types were checked")
  number
}

pub fn written(known: Known) -> Text {
  match known {
    :text(text) => text
    :number(number) if number.abs() < 0.0005 => "0"
    :number(number) if number == number.round() => number.without_exponent()
    :number(number) => ((number * 1000.0).round() / 1000.0).without_exponent()
    :color(channels) =>
      "#" + channels[..if channels[3] == 255 { 3 } else { 4 }].map(each => each.hex(2)).join("")
    :truth(truth) => "{truth}"
  }
}

fn operate(a: F64, symbol: Str, b: F64, token: Size) -> Known {
  match symbol {
    "+" => finite(a + b, token)
    "-" => finite(a - b, token)
    "*" => finite(a * b, token)
    "/" => finite(a / b, token)
    "=" => :truth(a == b)
    "!=" => :truth(a != b)
    "<" => :truth(a < b)
    "<=" => :truth(a <= b)
    ">" => :truth(a > b)
    else => :truth(a >= b)
  }
}

fn finite(number: F64, token: Size) -> Known {
  if number.is_finite() { :number(number) } else { fail Flaw { title: "value error", token } }
}

fn mix(from: Known, to: Known, part: F64, whole: F64) -> Known {
  match (from, to) {
    (:number(a), :number(b)) => :number(weigh(a, b, part, whole))
    (:color(a), :color(b)) => {
      var channels = a
      (first, second) = ((whole - part) * F64(a[3]), part * F64(b[3]))
      for index in 0..4 {
        level = if index == 3 or first + second == 0.0 {
          weigh(F64(a[index]), F64(b[index]), part, whole)
        } else {
          (F64(a[index]) * first + F64(b[index]) * second) / (first + second)
        }

        channels[index] = (level + 0.5000000005).to_int_clamped(0, 255)
      }

      :color(channels)
    }
    else => panic("the types were checked")
  }
}

// This rounds just as the program does, so that values can be compared exactly.
fn weigh(a: F64, b: F64, part: F64, whole: F64) -> F64 {
  total = a * (whole - part) + b * part
  if not total.is_finite() and whole > 1.0 { return weigh(a, b, part / whole, 1.0) }
  (total / whole).clamp(min(a, b), max(a, b))
}
