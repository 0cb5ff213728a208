// Reads the syntax of a BibTeX file. What the fields mean is left to other modules.
//
// An inherited file is rarely spotless, so a record that can't be read is reported and skipped.
import scan { Scanner }
import ./windows_1252

// `kind` and the names of the fields are in lower case. The values still have their TeX markup.
pub data Record { kind: Text, key: Text, line: Int, fields: Map<Text, Text> }

// Something in the file that its owner may want to mend.
pub data Problem { line: Int, message: Text }

pub data Bibliography { records: List<Record> = [], problems: List<Problem> = [] }

const name_chars = ascii_set_where(c => c > ' ' and not `"#%'(),=@{}`.has(c))
const blanks = ascii_set(" \t\n")
const key_ends = ascii_set(",\{}= \t\r\n")
const comments = scan.Comments { line: "%" }

// Returns the field's value, or an empty text if the record doesn't have it.
pub fn Record.field(self, name: Str) -> Str {
  from self

  if @fields.get(name) is some(value) { value } else { "" }
}

pub fn parse(contents: [u8]) -> Bibliography {
  var reader = Reader {}
  for section in sections(contents) { reader.read_section(section) }
  reader.found
}

// The lines from the start of one record to the start of the next. Reading each by itself keeps an
// unclosed brace from swallowing the rest of the file.
type Section { first_line: Int, text: Text }

fn sections(contents: [u8]) -> List<Section> {
  var found = List<Section>(), current = Section { first_line: 1, text: "" }, number = 0
  for bytes in split_lines(contents.strip_prefix("\u{feff}") else contents) {
    number += 1
    line = decode_line(bytes)
    if starts_record(line.trim_start()) {
      found.push(replace(edit current, Section { first_line: number, text: "" }))
    }

    current.text.add(line)
    current.text.push('\n')
  }

  found.push(current)
  found
}

// A line ends in LF, CR LF or CR.
fn split_lines(contents: [u8]) -> List<[u8]> {
  contents.split('\n')
    .list()
    .flat_map(line => (line.strip_suffix("\r") else line).split('\r').list())
}

// Old files are in Windows-1252, and one that many people have edited may mix that with UTF-8.
fn decode_line(bytes: [u8]) -> Text {
  if bytes.utf8() is some(text) { return text }
  windows_1252.decode(bytes)
}

fn starts_record(text: Str) -> Bool {
  var scanner = scan.new(text)
  if not scanner.eat("@") or scanner.eat_while(name_chars).is_empty() { return false }
  scanner.skip_while(blanks)
  scanner.eat("\{") or scanner.eat("(")
}

// `macros` has the abbreviations that @string has defined so far.
type Reader { found: Bibliography = Bibliography {}, macros: Map<Text, Text> = Map() }

fn Reader.read_section(edit self, section: Section) {
  lines = scan.LineIndex.new(section.text)
  var scanner = scan.new(section.text, comments)
  var is_in_broken_record = false
  while scanner.skip_to_token() is not none {
    line = section.first_line + lines.line_at(scanner.offset()) - 1
    if starts_record(scanner.rest) {
      start = scanner
      is_in_broken_record = false
      @read_record(edit scanner, line) catch e {
        message = "This entry is left out: {e.message} on line {section.first_line + e.line - 1}."
        @found.problems.push(Problem { line, message })

        // It may have run on over the next record, so look for that from just after its @.
        scanner = copy start
        _ = scanner.next()
        is_in_broken_record = true
      }
    } else {
      // Text between records is a comment, unless it looks like the remains of one.
      stray = read_stray(edit scanner).trim()
      if not is_in_broken_record and (stray.has('=') or stray.starts_with("@")) {
        message = "This isn't inside an entry, so it's ignored: {stray}"
        @found.problems.push(Problem { line, message })
      }
    }
  }
}

// Reads to the end of the line, or to a comment or a record on it. Neither begins inside a word,
// such as an e-mail address or 5\%.
fn read_stray(edit scanner: Scanner) -> Text {
  start = scanner.offset()
  while scanner.next() is some(char) and char != '\n' {
    is_in_word = char is 'a'..='z' | 'A'..='Z' | '0'..='9' | '\\'
    if not is_in_word and (scanner.peek() == '%' or starts_record(scanner.rest)) { break }
  }

  scanner.text_since(start)
}

fn Reader.read_record(edit self, edit scanner: Scanner, line: Int) {
  scanner.expect_token("@")
  kind = scanner.eat_while(name_chars).lower_ascii()
  close = if scanner.eat_token("\{") {
    "}"
  } else {
    scanner.expect_token("(")
    ")"
  }

  match kind {
    "comment" | "preamble" => _ = read_until(edit scanner, close[0]) catch _ { "" }
    "string" => for name, value in @read_fields(edit scanner, close) { @macros[name] = value }
    else => {
      _ = scanner.skip_to_token()
      key = scanner.eat_until_one_of(key_ends)
      if key.is_empty() { fail scanner.error("expected a key") }
      var fields = Map<Text, Text>()
      if not scanner.eat_token(close) {
        scanner.expect_token(",")
        fields = @read_fields(edit scanner, close)
      }

      @found.records.push(Record { kind, key, line, fields })
    }
  }
}

fn Reader.read_fields(self, edit scanner: Scanner, close: Str) -> Map<Text, Text> {
  var fields = Map<Text, Text>()
  while not scanner.eat_token(close) {
    name = scanner.eat_word(name_chars).lower_ascii()
    if name.is_empty() { fail scanner.error("expected the name of a field") }
    scanner.expect_token("=")
    var value = @read_piece(edit scanner)
    while scanner.eat_token("#") { value.add(@read_piece(edit scanner)) }

    // BibTeX keeps the first of two fields with one name, but no reference should be lost that way.
    if edit fields.get(name) is some(earlier) {
      if name == "cites" { earlier.add(",{value}") }
    } else {
      fields[name] = value
    }

    if not scanner.eat_token(",") {
      scanner.expect_token(close)
      break
    }
  }

  fields
}

// A bare word that isn't an abbreviation, such as a year or a month, stands for itself.
fn Reader.read_piece(self, edit scanner: Scanner) -> Text {
  if scanner.eat_token("\{") { return read_until(edit scanner, '}') }
  if scanner.eat_token(`"`) { return read_until(edit scanner, '"') }
  word = scanner.eat_word(name_chars)
  if word.is_empty() { fail scanner.error("expected a value") }
  if @macros.get(word.lower_ascii()) is some(value) { value } else { word }
}

// Reads past the first `close` that's outside all braces, and returns what came before it.
fn read_until(edit scanner: Scanner, close: u8) -> Text {
  start = scanner.offset()
  var depth = 0
  while scanner.peek_byte() is some(byte) {
    text = scanner.text_since(start)
    _ = scanner.next()
    if byte == close and depth == 0 { return text }
    match byte {
      '{' => depth += 1
      '}' => depth -= 1
      '\\' => _ = scanner.eat(`"`)  // This is an umlaut, and doesn't end a quoted value.
      else => {}
    }
  }

  fail scanner.error_at(start, "a brace or a quote is never closed")
}
