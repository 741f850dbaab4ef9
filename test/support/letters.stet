// Parses and repairs a text whose tokens are its bytes, which keeps a long input small.

import /lrparse { Budget, Children, Parser, Policy, Repaired }

pub const unlimited = Budget { max_edits: Size.largest(), max_steps: Size.largest() }

pub fn repaired(
  parser: Parser<Char, Int>,
  text: Str,
  budget: Budget = Budget {},
  policy: Policy<Char> = Policy.plain(),
) -> Repaired<Char, u8> {
  parser.repair(text.bytes, byte => Char(byte), (kind, _) => u8(Int(kind)), budget, policy)
}

// Whether the start rule's action is given the whole text.
pub fn parses_whole(parser: Parser<Char, Int>, text: Str) -> Bool {
  parser.parse(text.bytes, byte => Char(byte), covered) == text.size
}

fn covered(_label: Int, edit children: Children<u8, Int>) -> Int { children.end - children.start }
