// Repairs in long lists. An i is a name, an n is a number, and an f is IF.

import lrparse { Policy }
import ./policy { report }

const statements = `S=i=n; S={L} S=f(i){L}`
const left = "L= L=LS {statements}"
const right = "L= L=SL {statements}"

fn good(count: Int) -> Text { "i=n;".repeat(count) }

test "a condition is kept after 100,000 statements" {
  text = good(100_000) + `(i){i=n;}` + good(20)
  expect report(each(left, right), text, Policy.plain()) == "at 400000: +f400000 costs 1"
}

test "the default budget is enough for 100 typos in a long list" {
  unit = good(3000) + "=n;"
  expected = List.filled_by(100, index => {
    at = (index + 1) * unit.size - 3
    "at {at}: +i{at} costs 1"
  })

  expect report(each(left, right), unit.repeat(100), Policy.plain()) == expected.join("; ")
}
