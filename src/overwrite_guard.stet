// Keeps `-o` from saving over a show.
import io
import ./reader

// What saving would overwrite: the show that's being read, or any other.
pub table Overwrite | message: Str {
  source            | "--out would overwrite the show"
  other             | "--out would overwrite a show"
}

// Fails if `out` mustn't be replaced. The show's bytes came from `input`, or else standard input.
pub fn refuse_to_overwrite(out: Path, input: Path?, bytes: [u8]) {
  if is_source(out, input, bytes) { fail Overwrite.source }
  if begins_as_show(out) { fail Overwrite.other }
}

// Whether `out` is where these bytes were read from. Standard input or a pipe doesn't say which
// file feeds it, so then any file that has the same bytes counts.
fn is_source(out: Path, input: Path?, bytes: [u8]) -> Bool {
  if input is some(path) {
    if io.is_same_file(path, out) { return true }
    if io.stat(path) is some(stat) and stat.kind is :file { return false }
  }

  stat = io.stat(out) else return false
  stat.kind is :file and stat.size == bytes.size and io.read(out) == bytes
}

// Whether this is an ordinary file whose first word is one that a show's line can start with.
pub fn begins_as_show(path: Path) -> Bool {
  io.stat(path) is some(stat) and stat.kind is :file and reader.is_kind(first_word(path))
}

// No kind of line is nearly this long, so the rest of a word can't matter.
const enough_bytes = 64

// Skips byte order marks, blank lines and comments, as statement.stet does. But this reads no
// further than it has to, since earlier output can be gigabytes, and accepts any bytes.
fn first_word(path: Path) -> Text {
  var file = io.reader(path), word = List<u8>(), is_comment = false
  encoding = read_encoding(edit file)
  while word.size < enough_bytes and next_byte(edit file, encoding) is some(byte) {
    if is_comment {
      is_comment = byte != '\n'
    } else if byte == '#' and word.is_empty() {
      is_comment = true
    } else if not byte.is_space() {
      word.push(byte)
      if word == "\u{feff}".bytes { word.clear() }
    } else if not word.is_empty() {
      break
    }
  }

  word.utf8_lossy()
}

// A show that an editor saved as UTF-16 can't be played, but it's still someone's work.
type Encoding = bytes | utf16_le | utf16_be

fn read_encoding(edit file: io.Reader) -> Encoding {
  _ = file.fill(2)
  match file.buffered() {
    [0xff, 0xfe, ..] => :utf16_le
    [0xfe, 0xff, ..] => :utf16_be
    else => :bytes
  }
}

// In UTF-16, a byte order mark reads as a space, and anything else that's too large as a ?.
fn next_byte(edit file: io.Reader, encoding: Encoding) -> u8? {
  size = if encoding is :bytes { 1 } else { 2 }
  _ = file.fill(size)
  unit: u16 = match encoding {
    :bytes => try file.buffered().first()
    :utf16_le => try file.buffered().le16(0)
    :utf16_be => try file.buffered().be16(0)
  }

  file.skip(size)
  if unit == 0xfeff { ' ' } else { u8.of(unit) else '?' }
}
