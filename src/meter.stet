// Measures a show's power, for the report and the chart.
import ./layers { blend, floors_of, layers_at, undimmed }
import ./playback { Frame }
import ./power
import ./show { Show }

// A supply's power in each frame: what the effects asked for, and what it draws after dimming.
pub data Readings { asked: List<Int> = [], drawn: List<Int> = [] }

// Returns the readings of each supply.
pub fn measure(show: Show, frames: [Frame]) -> List<Readings> {
  var supplies = List.filled(show.supplies.size, Readings {})
  for number, frame in frames {
    layers = layers_at(show, number)
    asked = List.filled_by(show.bulbs.size, bulb => undimmed(layers, bulb))
    for supply, edit readings in supplies {
      readings.asked.push(power.draw(show, supply, asked))
      readings.drawn.push(power.draw(show, supply, frame.colors))
    }
  }

  supplies
}

// Returns what a supply would draw in each frame, with every effect down to its floor.
pub fn measure_floors(show: Show, supply: Size) -> List<Int> {
  floors = floors_of(show)
  List.filled_by(show.timing.frames, frame => {
    layers = layers_at(show, frame)
    power.draw(show, supply, List.filled_by(show.bulbs.size, bulb => blend(layers, floors, bulb)))
  })
}

// Returns the first frame with the most power.
pub fn peak_frame(power_by_frame: [Int]) -> Size {
  power_by_frame.find_min_by(each => -each) else panic("a show has at least one frame")
}
