// Says how precedence settles a choice between a shift and reductions.

pub type Associativity = left | right | nonassociative

// A token's place in the precedence list. A higher level binds more tightly.
pub data Rank { level: Int, associativity: Associativity }
