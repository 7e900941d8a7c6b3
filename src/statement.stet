// The grammar of a show file. Each line is a kind, perhaps a name, and settings:
//
//     string eaves supply=porch hooks=left,right sag=0.3  # A comment.
import vectors { vec3 }
import ./wire { Point }

// What's wrong with a show file, and where, unless it's the file as a whole.
pub data Mistake { line: Int?, message: Text }

pub type Statement {
  pub readonly line: Int,
  pub readonly kind: Text,
  pub readonly label: Text?,
  settings: Map<Text, Text>,
}

// Every number is within this of zero, so that the geometry and the sums of power can't overflow.
pub const largest = 1_000_000

type Thousandths = Decimal(3)

pub fn parse_all(text: Str) -> List<Statement> {
  var statements = List<Statement>()
  for index, line in text.trim_prefix("\u{feff}").lines() {
    if parse_line(index + 1, line) is some(statement) { statements.push(statement) }
  }

  statements
}

// Returns none for a line that's blank, or only a comment.
fn parse_line(line: Int, text: Str) -> Statement? {
  all_words = text.words().list()

  // Only a # at the start of a word begins a comment, since colors have one too.
  words = all_words[..all_words.find_where(word => word.starts_with("#")) else all_words.size]
  kind = try words.first()
  var statement = Statement { line, kind, label: none, settings: Map() }
  for at, word in words[1..] {
    (key, value) = word.cut('=')
    if value is some(given) and not key.is_empty() and not given.is_empty() {
      if statement.has(key) { fail statement.mistake("{key}= is given twice") }
      statement.settings[key] = given
    } else if at == 0 and value is none {
      statement.label = word
    } else {
      fail statement.mistake("expected key=value with no spaces, but found '{word}'")
    }
  }

  statement
}

pub fn Statement.mistake(self, message: Str) -> Mistake { Mistake { line: @line, message } }

// Refuses any other setting, so that a misspelled one isn't ignored.
pub fn Statement.allow_only(self, keys: [Str]) {
  for key, _ in @settings {
    if not keys.has(key) {
      fail @mistake("{@kind} has no setting '{key}'. It takes {keys.join(", ")}")
    }
  }
}

// A name never needs quotes in a table, and a spreadsheet can't take it for a formula.
pub fn Statement.name(self) -> Str {
  name = @label else fail @mistake("{@kind} needs a name")
  is_plain = name.char_list().all(c => is_letter(c) or c.is_digit() or c is '-' | '_')
  if not is_plain or not is_letter(name.char_list()[0]) {
    fail @mistake("a name starts with a letter and has only letters, digits, - and _")
  }

  name
}

fn is_letter(c: Char) -> Bool {
  c is 'a'..='z' | 'A'..='Z' or (Int(c) > 127 and not c.is_unsafe_to_print())
}

pub fn Statement.refuse_name(self) {
  if @label is some(word) { fail @mistake("{@kind} takes no name, but found '{word}'") }
}

pub fn Statement.has(self, key: Str) -> Bool { @settings.has(key) }

pub fn Statement.text(self, key: Str) -> Str {
  @settings.get(key) else fail @mistake("{@kind} needs {key}=")
}

pub fn Statement.list(self, key: Str) -> List<Str> { @text(key).split(',').list() }

// In this and the next two, a setting is required unless it has a fallback.
pub fn Statement.number(
  self,
  key: Str,
  low: F64,
  high: F64 = largest,
  fallback: F64? = none,
) -> F64 {
  if not @has(key) and fallback is some(number) { return number }
  if @text(key).to_float() is some(number) and low <= number <= high { return number }
  fail @mistake("{key} must be a number from {low} to {high}")
}

pub fn Statement.whole(
  self,
  key: Str,
  low: Int,
  high: Int = largest,
  fallback: Int? = none,
) -> Int {
  if not @has(key) and fallback is some(number) { return number }
  if @text(key).to_int() is some(number) and low <= number <= high { return number }
  fail @mistake("{key} must be a whole number from {low} to {high}")
}

// Reads watts or seconds exactly, as milliwatts or milliseconds.
pub fn Statement.thousandths(self, key: Str, high: Int = largest, fallback: Int? = none) -> Int {
  if not @has(key) and fallback is some(units) { return units }
  if Thousandths.read(@text(key)) is some(number) and 0 <= number.units <= high * 1000 {
    return number.units
  }

  fail @mistake("{key} must be a number from 0 to {high}, with at most three decimal places")
}

pub fn Statement.point(self, key: Str) -> Point { @parse_point(key, @text(key)) }

pub fn Statement.points(self, key: Str) -> List<Point> {
  @text(key).split(';').list().map(text => @parse_point(key, text))
}

fn Statement.parse_point(self, key: Str, text: Str) -> Point {
  numbers = text.split(',').map(part => part.to_float())
  if numbers is [some(x), some(y), some(z)] and [x, y, z].all(number => number.abs() <= largest) {
    return vec3(x, y, z)
  }

  fail @mistake("{key} needs three numbers x,y,z from -{largest} to {largest}, but found '{text}'")
}
