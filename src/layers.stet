// A frame's light, kept apart by priority so that each priority can be dimmed by itself. A tier is
// a priority's rank among those that the show uses, and tier 0 is the least important.
import ./color { Color, black }
import ./show { Show }

// How much of a tier's light is let through.
pub type Gain = Int where 0 <= it <= full_gain

pub const full_gain = 10_000

// Has a color for each bulb of the show.
pub type Layer = List<Color>

// Returns each tier's priority.
pub fn priorities(show: Show) -> List<Int> {
  Set.of(show.effects.map(effect => effect.priority)).keys().sorted()
}

// Returns a layer for each tier.
pub fn layers_at(show: Show, frame: Size) -> List<Layer> {
  var layers = List<Layer>()
  for priority in priorities(show) {
    var layer = List.filled(show.bulbs.size, black)
    for effect in show.effects {
      if effect.priority == priority { effect.paint(show.timing.seconds_at(frame), edit layer) }
    }

    layers.push(layer)
  }

  layers
}

// Returns the color that the effects ask of a bulb.
pub fn undimmed(layers: [Layer], bulb: Size) -> Color {
  var sum = black
  for layer in layers { sum = sum.plus(layer[bulb]) }
  sum
}

// Returns a bulb's color, when each layer is let through by its gain.
pub fn blend(layers: [Layer], gains: [Gain], bulb: Size) -> Color {
  var red = 0, green = 0, blue = 0
  for tier, layer in layers {
    red += gains[tier] * layer[bulb].red
    green += gains[tier] * layer[bulb].green
    blue += gains[tier] * layer[bulb].blue
  }

  Color { red: channel(red), green: channel(green), blue: channel(blue) }
}

fn channel(total: Int) -> u8 { u8(min(total / full_gain, 255)) }

test "at full gain, a blend is the undimmed color" (colors: List<Color>) {
  layers: List<Layer> = colors.map(each => [each])
  expect blend(layers, List.filled(colors.size, full_gain), 0) == undimmed(layers, 0)
}

test "each layer has its own gain" {
  layers: List<Layer> = [
    [Color { red: 200, green: 101, blue: 0 }],
    [Color { red: 200, green: 0, blue: 7 }],
  ]
  expect blend(layers, [5000, 10_000], 0) == Color { red: 255, green: 50, blue: 7 }
}
