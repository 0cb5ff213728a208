// One author writes "α-synuclein" and another "alpha-synuclein", so a Greek letter is compared by
// its English name.
import text_search
import unicode

// Replaces each Greek letter by its name, in lower case.
pub fn spell_out(text: Str) -> Text {
  if text.is_ascii() { return text }

  var spelled = ""
  for char in text.chars {
    if name_of(char) is some(name) { spelled.add(name) } else { spelled.push_char(char) }
  }

  spelled
}

// A letter has other forms, such as ϕ for φ. Unicode doesn't count the micro sign as Greek, nor the
// bold and italic letters of mathematics.
fn name_of(char: Char) -> Text? {
  if unicode.script(char) != :greek and char is not ('µ' | '𝚨'..='𝟋') { return none }
  try name_of_small(text_search.fold(unicode.lower(unicode.nfkc("{char}"))))
}

table name_of_small(letter: Str) -> Str? {
  "α"  => "alpha"
  "β"  => "beta"
  "γ"  => "gamma"
  "δ"  => "delta"
  "ε"  => "epsilon"
  "ϝ"  => "digamma"
  "ζ"  => "zeta"
  "η"  => "eta"
  "θ"  => "theta"
  "ι"  => "iota"
  "κ"  => "kappa"
  "λ"  => "lambda"
  "μ"  => "mu"
  "ν"  => "nu"
  "ξ"  => "xi"
  "ο"  => "omicron"
  "π"  => "pi"
  "ρ"  => "rho"
  "σ"  => "sigma"
  "τ"  => "tau"
  "υ"  => "upsilon"
  "φ"  => "phi"
  "χ"  => "chi"
  "ψ"  => "psi"
  "ω"  => "omega"
  else => none
}

expect spell_out("5 µm of Aβ, 蜂 and é") == "5 mum of Abeta, 蜂 and é"
