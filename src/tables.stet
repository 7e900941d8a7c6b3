// The CSV tables. No cell needs quotes, since each is a number or a plain name.
import io
import ./color { Color }
import ./playback { Frame }
import ./show { Show, bulbs_before, is_wired, string_name, strings_are_apart }

// Writes a row for each bulb in each frame, in wiring order, that gives its color.
pub fn write_colors(show: Show, frames: [Frame], add: fn([u8]) fails io.Error) {
  proved require is_wired(show.strings, show.bulbs.size)

  add("frame,seconds,bulb,string,red,green,blue\n")
  for number, frame in frames { add(frame_rows(show, number, frame.colors)) }
}

fn frame_rows(show: Show, number: Size, colors: [Color]) -> Text {
  proved require is_wired(show.strings, show.bulbs.size)
  claim result.bytes
    == rows(show, "{number},{show.timing.seconds_at(number).to_fixed(3)}", colors, show.bulbs.size)

  when = "{number},{show.timing.seconds_at(number).to_fixed(3)}"
  var text = ""
  for at, string in show.strings {
    invariant text.bytes == rows(show, when, colors, bulbs_before(show.strings, at))

    for bulb in string.first_bulb..string.first_bulb + string.bulb_count {
      invariant text.bytes == rows(show, when, colors, bulb)

      color = colors[bulb]
      name = string.name_for(show.bulbs[bulb])
      proof strings_are_apart(show.strings, at, bulb, show.bulbs[bulb].stretch)
      text += "{when},{bulb},{name},{color.red},{color.green},{color.blue}\n"
    }
  }

  text
}

// Writes a row for each bulb, in wiring order, that says where it is.
pub fn write_positions(show: Show, add: fn([u8]) fails io.Error) {
  add("bulb,string,supply,along,x,y,z\n")
  for string in show.strings {
    for at, bulb in show.bulbs_of(string) {
      lengths = [bulb.along, bulb.position.x, bulb.position.y, bulb.position.z].map(meters)
      supply = show.supplies[bulb.supply].name
      add("{string.first_bulb + at},{string.name_for(bulb)},{supply},{lengths.join(",")}\n")
    }
  }
}

// Adding zero turns -0 into 0.
fn meters(length: F64) -> Text { (length.round_to(3) + 0).to_fixed(3) }

expect meters(-0.0001) == "0.000"

// The rest is for claims. These are a frame's rows for its first few bulbs.
spec fn rows(show: Show, when: Str, colors: [Color], bulbs: Int) -> [u8] {
  if bulbs <= 0 { return [] }
  bulb = bulbs - 1
  color = colors.get(bulb) else return []
  rows(show, when, colors, bulb)
    + "{when},{bulb},".bytes
    + string_name(show.strings, bulb, show.bulbs.get(bulb)?.stretch)
    + ",{color.red},{color.green},{color.blue}\n".bytes
}

// Nothing calls this. It's here to claim what `write_colors` writes.
pub fn pieces_written(show: Show, frames: [Frame]) -> List<List<u8>> {
  proved require is_wired(show.strings, show.bulbs.size)
  claim if succeeds {
    result.size == 1 + frames.size and every number, frame in frames {
      result[1 + number] == frame_rows(show, number, frame.colors).bytes
    }
  }

  var pieces = List<List<u8>>()
  write_colors(show, frames, piece => pieces.push(piece))

  pieces
}
