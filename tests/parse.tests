import lrparse { Children, SyntaxError }
import ./helpers { outcome }
import ./notation { grammar, level }

// Puts brackets around each operator's operands.
fn bracketed(text: Str) -> Text {
  levels = [
    level(:nonassociative, "<"),
    level(:left, "+-"),
    level(:left, "*"),
    level(:right, "", [5]),
    level(:right, "^"),
  ]

  parser = grammar("E=E<E E=E+E E=E-E E=E*E E=E^E E=-E E=n", levels).compile()
  parser.parse(text.char_list(), c => c, bracket) catch e { "{e}" }
}

fn bracket(label: Int, edit children: Children<Char, Text>) -> Text {
  match label {
    5 => "(-{children.value(1)})"
    6 => "n"
    else => "({children.value(0)}{children.token(1)}{children.value(2)})"
  }
}

test bracketed {
  "n+n*n"   => "(n+(n*n))"
  "n*n+n"   => "((n*n)+n)"
  "n-n+n"   => "((n-n)+n)"
  "n^n^n"   => "(n^(n^n))"
  "-n*n"    => "((-n)*n)"
  "-n^n"    => "(-(n^n))"
  "n--n-n"  => "((n-(-n))-n)"
  "n+n<n*n" => "((n+n)<(n*n))"
  "n<n<n"   => "unexpected < at token 3: expected + or - or * or ^ or the end"
}

test "a rule takes the level of its last token, even if that has none" {
  rules = grammar("E=E?E:E E=n", [level(:right, "?")])
  expect rules.conflicts().map(conflict => conflict.resolution) == [none]
  parser = grammar("E=E?E:E E=n", [level(:right, "?:")]).compile()
  expect outcome(parser, "n?n:n?n:n".char_list()) == "0(1(n)?1(n):0(1(n)?1(n):1(n)))"
}

test "yacc's defaults give an else to the nearest if, and prefer the first rule" {
  ifs = grammar("S=iS S=iSeS S=x").compile(:shift_or_first_rule)
  expect outcome(ifs, "iixex".char_list()) == "0(i1(i2(x)e2(x)))"
  expect outcome(grammar("S=B S=A A=x B=x").compile(:shift_or_first_rule), ['x']) == "1(2(x))"
}

test "actions run children first, and know what tokens they cover" {
  parser = grammar("S=(LE) L=Ln L=n E=").compile()
  var spans = List<(Int, Int, Int)>()
  _ = parser.parse(
    "(nn)".char_list(),
    c => c,
    (label: Int, edit children: Children<Char, Int>) => {
      spans.push((label, children.start, children.end))
      0
    },
  )

  expect spans == [(2, 1, 2), (1, 1, 3), (3, 3, 3), (0, 0, 4)]
}

data Refused { label: Int }

fn refuse(label: Int, edit _children: Children<Char, Int>) -> Int { fail Refused { label } }

test "an action's failure stops the parse, but a syntax error comes before any action" {
  parser = grammar("L=Ln L=n").compile()
  expect parser.parse("nn".char_list(), c => c, refuse) fails Refused { label: 1 }
  expect parser.parse("nn?".char_list(), c => c, refuse) fails SyntaxError { at: 2, .. }
}

// If this compiles, then no value is ever copied.
unique type Tally { count: Int }

fn tally(_label: Int, edit children: Children<Str, Tally>) -> Tally {
  if children.size == 0 { Tally { count: 0 } } else { Tally { count: children.value(1).count + 1 } }
}

test "tokens can borrow, values needn't be copyable, and nesting isn't limited by the call stack" {
  text = "n ".repeat(100_000)
  parser = grammar("L=nL L=").compile()
  expect parser.parse(text.words().list(), word => Char(word[0]), tally).count == 100_000
}
