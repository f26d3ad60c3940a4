// A box's rule, as it's drawn for the plain models that count in cents.

// Seventeen of these stay under a billion dollars, which is the most that a draft can have.
pub type Cents = Int where -5_000_000_000 <= it <= 5_000_000_000

// How a code feeds the box. A file of rules may have either the word or the symbol.
pub table Way | word: Str  | symbol: Str | sign: Int {
  added       | "Add"      | "+"         | 1
  subtracted  | "Subtract" | "-"         | -1
  ignored     | ""         | ""          | 0
}

// The cap is `cap` without its sign.
pub data BoxRule { pay: Way, deferral: Way, cap: Cents? }
