// A show, as its file describes it, with every bulb located.
import ./color { Color }
import ./effects { Effect }
import ./route { Route }
import ./strand { Strand, is_fewest_sets, is_in_range }
import ./wire { Point, is_even_distance }

pub type Milliwatts = Int where 0 <= it <= 1_000_000_000

pub data Show {
  timing: Timing,
  supplies: List<Supply> = [],
  trunks: List<Trunk> = [],
  panels: List<Panel> = [],
  strings: List<LightString> = [],
  bulbs: List<Bulb> = [],  // In wiring order: string by string, each from its start.
  effects: List<Effect> = [],
}

pub type Count = Size where it >= 1

pub data Timing {
  frames: Count,
  fps: Count,
  ease_frames: Count,  // How long dimming takes to go from full brightness to dark.
}

pub fn Timing.seconds_at(self, frame: Int) -> F64 { F64(frame) / F64(@fps) }

pub fn Timing.seconds(self) -> F64 { @seconds_at(@frames) }

pub data Supply {
  name: Text,
  limit: Milliwatts,
  line: Int,  // Where the show's file describes it.
}

pub data Trunk { base: Point, radius: F64, height: F64 }

// A flat piece of the house. It's only a backdrop for the picture.
pub data Panel { corners: List<Point>, color: Color }

// Bulbs that are wired one after another: a strand's, or a string's or a spiral's own.
pub data LightString {
  name: Text,
  route: Route,     // A string or a spiral with its own bulbs is the only stretch of its route.
  strand: Strand?,  // Without one, the bulbs are spread from end to end.
  first_bulb: Size,
  bulb_count: Size,
}

pub data Bulb {
  position: Point,
  along: F64,      // Meters of wire from the start of its string's route.
  stretch: Size?,  // Which of that route's stretches it's on. A spare bulb is on none.
  supply: Size,
  idle: Milliwatts,  // What it draws even when it's dark.
  full: Milliwatts,  // What it draws on top of that at full white.
}

pub fn Show.bulbs_of(self, string: LightString) -> [Bulb] {
  @bulbs[string.first_bulb..string.first_bulb + string.bulb_count]
}

// What the tables call one of this string's bulbs.
pub fn LightString.name_for(self, bulb: Bulb) -> Str {
  if bulb.stretch is some(at) { @route.stretches[at].name } else { @name }
}

// Returns the numbers of the bulbs on one of a string's stretches, which come one after another.
pub fn Show.bulbs_on(self, string: LightString, stretch: Size) -> List<Size> {
  claim every bulb in result { is_on_stretch(@bulbs, bulb) }

  bulbs = @bulbs_of(string)
  start = string.route.stretches[stretch].leg.start
  first = bulbs.partition_point(bulb => {
    if bulb.stretch is some(own) { own < stretch } else { bulb.along < start }
  })

  var numbers = List<Size>()
  for at in first..bulbs.size {
    if bulbs[at].stretch != stretch { break }
    numbers.push(string.first_bulb + at)
  }

  numbers
}

// The rest is for claims. This says that the bulbs go string by string, with none left over.
pub spec fn is_wired(strings: [LightString], bulbs: Int) -> Bool {
  bulbs == bulbs_before(strings, strings.size) and every at, string in strings {
    string.first_bulb == bulbs_before(strings, at)
      and string.first_bulb + string.bulb_count <= bulbs
  }
}

pub spec fn bulbs_before(strings: [LightString], string: Int) -> Int {
  if strings.get(string - 1) is some(last) { last.first_bulb + last.bulb_count } else { 0 }
}

// Whether a string's bulbs are on its wire, evenly spaced from its start.
pub spec fn is_evenly_hung(string: LightString, bulbs: [Bulb]) -> Bool {
  [only] = string.route.stretches else return false
  only.name == string.name and every at in 0..string.bulb_count {
    bulbs.get(string.first_bulb + at) is some(bulb)
      and is_even_distance(bulb.along, only.leg.wire.length(), at, string.bulb_count)
      and identical(bulb.position, only.leg.wire.point_at(bulb.along))
      and bulb.stretch == 0
  }
}

// Whether a strand's bulbs are a pitch apart along its route, and all draw alike, hung or spare.
pub spec fn is_at_pitch(string: LightString, strand: Strand, bulbs: [Bulb]) -> Bool {
  if not is_in_range(strand, string.bulb_count) { return false }
  first = bulbs.get(string.first_bulb) else return false
  every at in 0..string.bulb_count {
    bulbs.get(string.first_bulb + at) is some(bulb)
      and identical(bulb.along, strand.lead + F64(at) * strand.pitch)
      and identical(bulb.position, string.route.point_at(bulb.along))
      and bulb.stretch == string.route.stretch_at(bulb.along)
      and (bulb.supply, bulb.idle, bulb.full) == (first.supply, first.idle, first.full)
  }
}

pub spec fn is_hung(string: LightString, bulbs: [Bulb]) -> Bool {
  strand = string.strand else return is_evenly_hung(string, bulbs)
  is_at_pitch(string, strand, bulbs) and is_fewest_sets(strand, string.route, string.bulb_count)
}

pub spec fn is_on_stretch(bulbs: [Bulb], at: Int) -> Bool {
  bulbs.get(at) is some(bulb) and bulb.stretch is not none
}

pub spec fn skips_spares(effects: [Effect], bulbs: [Bulb]) -> Bool {
  every effect in effects, target in effect.targets { is_on_stretch(bulbs, target.bulb) }
}

// The name of this stretch of the string that a bulb is in, or with no stretch, the string's own.
pub spec fn string_name(strings: [LightString], bulb: Int, stretch: Size?) -> [u8] {
  string = strings.last() else return []
  if bulb < string.first_bulb {
    return string_name(strings[..strings.size - 1], bulb, stretch)
  }

  at = stretch else return string.name.bytes
  if string.route.stretches.get(at) is some(found) { found.name.bytes } else { [] }
}

pub proof fn strings_are_apart(strings: [LightString], at: Int, bulb: Int, stretch: Size?) {
  require every each, string in strings { string.first_bulb == bulbs_before(strings, each) }
  require 0 <= at < strings.size, strings[at].first_bulb <= bulb < bulbs_before(strings, at + 1)
  claim string_name(strings, bulb, stretch) == string_name([strings[at]], bulb, stretch)
  claim bulb < bulbs_before(strings, strings.size)

  if at < strings.size - 1 {
    strings_are_apart(strings[..strings.size - 1], at, bulb, stretch)
  }
}
