// These compare strands with a model that walks the route in whole tenths of a meter. Few of those
// are exact as floats, and they often put a bulb right on an end.
import vectors { vec3 }
import ./playback { play }
import ./power
import ./reader { read_show }
import ./report
import ./statement { Mistake }

type Tenths = Int where 1 <= it <= 7
type Few = Int where 1 <= it <= 30
type Axis = Int where 0 <= it <= 2
type Place = [Int; 3]

data Move { axis: Axis, is_backward: Bool, tenths: Tenths }

// A straight stretch, and the gap before it. The first one's gap is ignored.
data Piece { gap: Move?, wire: Move }

type Pieces = List<Piece> where 1 <= it.size <= 4

// There's one of these at every tenth of a meter along the route.
data Mark { place: Place, stretch: Size? }

fn meters(tenths: Int) -> F64 { F64(tenths) / 10 }

fn walk(edit marks: List<Mark>, move: Move, stretch: Size?) {
  var place = marks[marks.size - 1].place
  for _ in 0..move.tenths {
    place[move.axis] += if move.is_backward { -1 } else { 1 }
    marks.push(Mark { place, stretch })
  }
}

fn last_place(marks: [Mark]) -> Text {
  marks[marks.size - 1].place.map(tenths => "{meters(tenths)}").join(",")
}

// Returns the lines for stretches s0, s1 and so on, and the marks of the route along them.
fn lay_out(pieces: [Piece]) -> (Text, List<Mark>) {
  var lines = "", marks: List<Mark> = [Mark { place: [1, 23, 7], stretch: 0 }]
  for at, piece in pieces {
    if at > 0 and piece.gap is some(gap) {
      walk(edit marks, gap, none)
      marks[marks.size - 1].stretch = at
    }

    lines += "hook from{at} at={last_place(marks)}\n"
    walk(edit marks, piece.wire, at)
    lines += "hook to{at} at={last_place(marks)}\nstring s{at} hooks=from{at},to{at}\n"
  }

  (lines, marks)
}

test "a strand is hung, lit and counted as exact arithmetic says" (
  pieces: Pieces,
  pitch: Tenths,
  lead: Tenths?,
  number: Few,
  is_in_sets: Bool,
) {
  (lines, marks) = lay_out(pieces)
  first = lead else 0
  along = List.filled_by(pieces.size, at => "s{at}").join(",")
  amount = "{if is_in_sets { "set" } else { "bulbs" }}={number}"
  spacing = "pitch={meters(pitch)} lead={meters(first)}"
  text = """
    {lines}
    show length=1 fps=1
    supply plug watts=1000
    strand main along={along} {amount} {spacing} supply=plug watts=0.765 idle=0.01
    glow stripes color=#010000,#020000,#030000
    """
  if first >= marks.size {
    expect read_show(text) fails Mistake { .. }
    return
  }

  var room = 0, count = Int(number)
  while first + room * pitch < marks.size { room += 1 }
  while is_in_sets and count < room { count += number }

  show = read_show(text)
  frames = play(show)
  expect show.bulbs.size == count

  var hung = 0, milliwatts = 0
  for at, bulb in show.bulbs {
    tenths = first + at * pitch
    mark = marks.get(tenths) else Mark { ..marks[marks.size - 1], stretch: none }
    place = vec3(meters(mark.place[0]), meters(mark.place[1]), meters(mark.place[2]))
    expect bulb.stretch == mark.stretch
    expect bulb.along.is_near(meters(tenths), 1e-9) and (bulb.position - place).length() < 1e-9

    red = if mark.stretch is none { 0 } else { 1 + hung % 3 }
    expect frames[0].colors[at].hex() == "#0{red}0000"
    milliwatts += 10 + red
    if mark.stretch is not none { hung += 1 }
  }

  expect power.draw(show, 0, frames[0].colors) == 765 * milliwatts
  counts = "{hung} hung, {count - hung} spare, {max(room - count, 0)} missing"
  expect report.describe(show, frames)
    .contains(" {meters(marks.size - 1).to_fixed(2)} m: {counts}.\n")
}
