// These take odd shows all the way from their text to every output.
import ./picture
import ./playback { play }
import ./reader { read_show }
import ./report
import ./statement { Mistake }
import ./tables

// Has every kind of line and every setting. Each ~ marks a number that a test may replace.
const template = """
  show length=1 fps=3 ease=~1
  supply plug watts=~1
  hook a at=~0,~2,~0
  hook b at=~4,~3,~0
  trunk oak at=~1,~0,~1 radius=~0.3 height=~2
  box from=~0,0,0 to=1,~1,1 color=red
  panel corners=0,0,~0;1,1,1;2,0,0 color=#102030
  string sagging hooks=a,b sag=~0.5 supply=plug bulbs=3 watts=~0.3 idle=~0.01
  string measured hooks=b,a length=~5 supply=plug bulbs=1 watts=0.3
  spiral wrap trunk=oak from=~0 to=~1 turns=~3 supply=plug bulbs=4 watts=0.3
  string drape hooks=a,b sag=~0.2
  spiral coil trunk=oak turns=~1
  string back hooks=b,a
  strand bought along=drape,coil supply=plug set=2 pitch=4 lead=~0 watts=~0.3 idle=~0
  strand owned along=back supply=plug bulbs=3 pitch=~3 lead=~1 watts=0.3
  glow g brightness=~50 start=~0 end=~1 fade=~0.2 priority=~1 floor=~0
  chase c speed=~1 spacing=~2 tail=~0.001
  twinkle t period=~1 density=~50 seed=~3
  sweep s toward=~1,~0,0 width=~1 period=~1
  """

table Odd | text: Str {
  zero    | "0"
  least   | "0.001"
  tiny    | "1e-300"
  one     | "1"
  four    | "4"
  most    | "1000000"
  lowest  | "-1000000"
}

fn outputs_of(text: Str) -> List<u8> {
  show = read_show(text)
  frames = play(show) catch e {
    return report.explain_floors(show, e.supply).message.into_bytes()
  }

  var output = report.describe(show, frames).into_bytes()
  tables.write_positions(show, piece => output.extend(piece))
  tables.write_colors(show, frames, piece => output.extend(piece))
  picture.write_svg(show, frames, piece => output.extend(piece))
  output
}

fn expect_refused_or_finite(text: Str) {
  output = outputs_of(text) catch Mistake(_) { return }
  expect not output.contains("NaN") and not output.contains("Infinity")
}

test "the template is a good show" {
  expect outputs_of(template.replace("~", "")).ends_with("</svg>\n")
}

test "extreme numbers are refused, or give finite output" (changes: [(u8, Odd); 3]) {
  set_time_limit(120s)
  var pieces = template.split('~').map(piece => Text(piece))
  for (place, odd) in changes {
    edit piece = pieces[1 + Int(place) % (pieces.size - 1)]
    piece = "{odd.text}{piece[piece.find_in(ascii_set(" ,;\n")) else piece.size..]}"
  }

  expect_refused_or_finite(pieces.join(""))
}

test "a damaged show is refused, or gives finite output" (position: u16, new_byte: u8?) {
  set_time_limit(120s)
  var bytes = template.replace("~", "").into_bytes()
  at = Int(position) % bytes.size
  if new_byte is some(byte) { bytes[at] = byte } else { bytes.truncate(at) }
  expect_refused_or_finite(bytes.utf8_lossy())
}
