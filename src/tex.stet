// Turns the TeX markup in a field into plain text, and the HTML that publishers' exports mix in.
import html
import scan { Scanner }
import unicode

const letters = ascii_set_where(c => c.is_letter())
const spaces = ascii_set(" \t\r\n")

// Returns the text as a reader would see it, on one line.
pub fn plain(markup: Str) -> Text {
  var scanner = scan.new(markup), text = ""

  // TeX writes an accent before its letter, and Unicode after it.
  var pending_accent: Char? = none
  while scanner.next() is some(char) {
    size_before = text.size
    match char {
      '{' | '}' | '$' => {}
      '~' => text.push(' ')
      '-' => text.add(if scanner.eat("--") { "—" } else if scanner.eat("-") { "–" } else { "-" })
      '\\' => {
        name = read_command(edit scanner)
        if accent(name) is some(mark) {
          pending_accent = mark
          scanner.skip_while(spaces)
        } else {
          text.add(
            greek_letter(name) else Text(symbol(name) else unknown_command(name, scanner.rest))
          )
          if is_special_letter(name) { scanner.skip_while(spaces) }
        }
      }
      else => text.push_char(char)
    }

    if text.size > size_before and pending_accent.take() is some(mark) { text.push_char(mark) }
  }

  unicode.nfc(unicode.words(without_tags(html.unescape(text))).join(" "))
}

// Only the tags that style text are removed, since < and > are also signs in a formula.
fn without_tags(text: Str) -> Text {
  var kept = ""
  for at, part in text.split('<').list() {
    if at == 0 {
      kept.add(part)
    } else if part.cut('>') is (tag, some(rest))
        and is_style_tag(tag.trim_prefix("/").lower_ascii()) {
      kept.add(rest)
    } else {
      kept.add("<{part}")
    }
  }

  kept
}

table is_style_tag(tag: Str) -> Bool {
  "i" or "em" or "italic" or "b" or "strong" or "bold" => true
  "sub" or "sup" or "sc" or "scp" => true
  else                            => false
}

// A command's name is a run of letters, or any one other character.
fn read_command(edit scanner: Scanner) -> Text {
  start = scanner.offset()
  if scanner.eat_while(letters).is_empty() { _ = scanner.next() }
  scanner.text_since(start)
}

// A command with an argument, such as \emph{x}, is taken for a style. Any other keeps its name, so
// that two titles that differ only in a symbol stay different.
fn unknown_command(name: Str, following: Str) -> Str {
  from name

  has_argument = following.starts_with("\{") and not following.starts_with(`{}`)
  if has_argument and name.bytes.all(byte => byte.is_letter()) { "" } else { name }
}

// These stand inside a word, as in "Bj\o rn", so the space that ends the command isn't printed.
table is_special_letter(command: Str) -> Bool {
  "i" or "o" or "O" or "l" or "L" or "ss"      => true
  "aa" or "AA" or "ae" or "AE" or "oe" or "OE" => true
  else                                         => false
}

table accent(command: Str) -> Char? {
  "`"  => '\u{300}'
  "'"  => '\u{301}'
  "^"  => '\u{302}'
  "~"  => '\u{303}'
  "="  => '\u{304}'
  "u"  => '\u{306}'
  "."  => '\u{307}'
  `"`  => '\u{308}'
  "r"  => '\u{30a}'
  "H"  => '\u{30b}'
  "v"  => '\u{30c}'
  "d"  => '\u{323}'
  "c"  => '\u{327}'
  "k"  => '\u{328}'
  else => none
}

table symbol(command: Str) -> Str? {
  "o"                                   => "ø"
  "O"                                   => "Ø"
  "l"                                   => "ł"
  "L"                                   => "Ł"
  "ss"                                  => "ß"
  "aa"                                  => "å"
  "AA"                                  => "Å"
  "ae"                                  => "æ"
  "AE"                                  => "Æ"
  "oe"                                  => "œ"
  "OE"                                  => "Œ"
  "i"                                   => "i"
  "textendash"                          => "–"
  "textemdash"                          => "—"
  "textquoteright" or "textquotesingle" => "'"
  "textquoteleft"                       => "‘"
  "textquotedblleft"                    => "“"
  "textquotedblright"                   => "”"
  "textquotedbl"                        => `"`
  "ldots" or "dots" or "textellipsis"   => "…"
  "textperiodcentered" or "cdot"        => "·"
  "textunderscore"                      => "_"
  "textless" or "less"                  => "<"
  "textgreater" or "greater"            => ">"
  "textdegree"                          => "°"
  "circ"                                => "∘"
  "prime"                               => "′"
  "times" or "texttimes"                => "×"
  `\` or "," or ";"                     => " "
  "-" or "/" or "(" or ")"              => ""
  "em" or "it" or "bf" or "rm" or "sc"  => ""
  "sl" or "sf" or "tt" or "cal"         => ""
  "itshape" or "scshape" or "upshape" or "bfseries" => ""
  "emph" or "textit" or "textbf" or "textsc" or "textrm" => ""
  else                                  => none
}

// TeX names these as HTML does. It also has upright forms such as \upmu, \textmu and \Updelta, and
// slanted capitals such as \varDelta.
fn greek_letter(command: Str) -> Text? {
  if command != "Upsilon" and command.strip_prefix("Up") is some(small) {
    return unicode.upper(try greek_entity(small))
  }

  name = if command == "upsilon" { command } else { command.trim_prefix("up").trim_prefix("text") }
  greek_entity(name) else greek_entity(name.trim_prefix("var"))
}

fn greek_entity(name: Str) -> Text? {
  letter = try html.entity(name)
  if letter.chars.all(char => unicode.script(char) == :greek) { letter } else { none }
}

expect plain(`The {DNA} of \emph{Apis}:  a~{\em short}` + "\n  note")
  == "The DNA of Apis: a short note"

expect plain(`G\"odel, {\'E}mile, Dvo\v{r}\'ak, Gar\c con, Mart\'{\i}n`)
  == "Gödel, Émile, Dvořák, Garçon, Martín"

expect plain(`Bj\o rn, Wei\ss{}, {\L}ukasz`) == "Bjørn, Weiß, Łukasz"
expect plain(`R\&{D} at 5\%, 1990--95---a follow-up`) == "R&D at 5%, 1990–95—a follow-up"
expect plain(`$\alpha$ waves, $\zeta$ waves in \LaTeX{}`) == "α waves, ζ waves in LaTeX"
expect plain(`$a \leq b$, $\upsilon \upmu \Omega$`) == "a leq b, υ μ Ω"
expect plain(`$\Upsilon \Updelta \varOmega$`) == "Υ Δ Ω"
expect plain(`<i>Apis</i> &amp; 1 < n > 0, <x>`) == "Apis & 1 < n > 0, <x>"
expect plain(`cut short \`) == "cut short" and plain(`\'`) == ""

test "any markup becomes one line" (markup: Text) { expect not plain(markup).has('\n') }
