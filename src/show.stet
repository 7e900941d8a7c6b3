// A show, as its file describes it, with every bulb located.
import ./color { Color }
import ./effects { Effect }
import ./wire { Point, Wire }

pub type Milliwatts = Int where 0 <= it <= 1_000_000_000

pub data Show {
  timing: Timing = Timing {},
  supplies: List<Supply> = [],
  trunks: List<Trunk> = [],
  panels: List<Panel> = [],
  strings: List<LightString> = [],
  bulbs: List<Bulb> = [],  // In wiring order: string by string, each from its start.
  effects: List<Effect> = [],
}

pub type Count = Size where it >= 1

pub data Timing {
  frames: Count = 200,
  fps: Count = 20,
  ease_frames: Count = 20,  // How long dimming takes to go from full brightness to dark.
}

pub fn Timing.seconds_at(self, frame: Int) -> F64 { F64(frame) / F64(@fps) }

pub fn Timing.seconds(self) -> F64 { @seconds_at(@frames) }

pub data Supply { name: Text, limit: Milliwatts }

pub data Trunk { base: Point, radius: F64, height: F64 }

// A flat piece of the house. It's only a backdrop for the picture.
pub data Panel { corners: List<Point>, color: Color }

pub data LightString {
  name: Text,
  wire: Wire,
  hooks: List<Point>,  // A spiral has none.
  first_bulb: Size,
  bulb_count: Size,
}

pub data Bulb {
  position: Point,
  along: F64,  // Meters of wire from the start of its string.
  supply: Size,
  idle: Milliwatts,  // What it draws even when it's dark.
  full: Milliwatts,  // What it draws on top of that at full white.
}

pub fn Show.bulbs_of(self, string: LightString) -> [Bulb] {
  @bulbs[string.first_bulb..string.first_bulb + string.bulb_count]
}
