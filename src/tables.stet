// The CSV tables. No cell needs quotes, since each is a number or a plain name.
import io
import ./show { Show }

// Writes a row for each bulb, in wiring order, that says where it is.
pub fn write_positions(show: Show, add: fn([u8]) fails io.Error) {
  add("bulb,string,supply,along,x,y,z\n")
  for string in show.strings {
    for at, bulb in show.bulbs_of(string) {
      lengths = [bulb.along, bulb.position.x, bulb.position.y, bulb.position.z].map(meters)
      supply = show.supplies[bulb.supply].name
      add("{string.first_bulb + at},{string.name},{supply},{lengths.join(",")}\n")
    }
  }
}

// Adding zero turns -0 into 0.
fn meters(length: F64) -> Text { (length.round_to(3) + 0).to_fixed(3) }

expect meters(-0.0001) == "0.000"
