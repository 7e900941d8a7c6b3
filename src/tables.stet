// The CSV tables. No cell needs quotes, since each is a number or a plain name.
import io
import ./playback { Frame }
import ./show { Show }

// Writes a row for each bulb in each frame, in wiring order, that gives its color.
pub fn write_colors(show: Show, frames: [Frame], add: fn([u8]) fails io.Error) {
  add("frame,seconds,bulb,string,red,green,blue\n")
  for number, frame in frames {
    when = "{number},{show.timing.seconds_at(number).to_fixed(3)}"
    for string in show.strings {
      for bulb in string.first_bulb..string.first_bulb + string.bulb_count {
        color = frame.colors[bulb]
        add("{when},{bulb},{string.name},{color.red},{color.green},{color.blue}\n")
      }
    }
  }
}

// Writes a row for each bulb, in wiring order, that says where it is.
pub fn write_positions(show: Show, add: fn([u8]) fails io.Error) {
  add("bulb,string,supply,along,x,y,z\n")
  for string in show.strings {
    for at, bulb in show.bulbs_of(string) {
      lengths = [bulb.along, bulb.position.x, bulb.position.y, bulb.position.z].map(meters)
      supply = show.supplies[bulb.supply].name
      add("{string.first_bulb + at},{string.name},{supply},{lengths.join(",")}\n")
    }
  }
}

// Adding zero turns -0 into 0.
fn meters(length: F64) -> Text { (length.round_to(3) + 0).to_fixed(3) }

expect meters(-0.0001) == "0.000"
