// Builds a Show from the text of its file, or fails with the first Mistake that it finds.
import vectors { vec3 }
import ./color { Color }
import ./effects { Chase, Effect, Palette, Pattern, Sweep, Target, Twinkle }
import ./power
import ./route { Route, Shape }
import ./show {
  Bulb, LightString, Panel, Show, Supply, Timing, Trunk, is_hung, is_on_stretch, is_wired,
  skips_spares,
}
import ./statement { Mistake, Statement, largest, parse_all }
import ./strand { Strand, is_fewest_sets, is_in_range, later_bulbs_are_further }
import ./wire { Point, TooShort, Wire }

part reader_effects, reader_strands

// Each kind refers only to those of earlier passes, so a file can list things in any order. The
// stretches are the strings and spirals that a strand runs along.
type Pass = parts | stretches | lights | effects

table Kind | pass: Pass {
  show     | :parts
  supply   | :parts
  hook     | :parts
  trunk    | :parts
  panel    | :parts
  box      | :parts
  string   | :lights
  spiral   | :lights
  strand   | :lights
  glow     | :effects
  chase    | :effects
  twinkle  | :effects
  sweep    | :effects
}

const shortest = 0.001        // A millimeter, or a millisecond.
const most_fps = 1000         // Times are written to the millisecond.
const most_bulb_watts = 1000  // With this, a supply's total can't overflow.

// These are for a show with no `show` line, or one that leaves them out.
const default_length_ms = 10_000
const default_fps = 20
const default_ease_ms = 1000

// Playing holds every frame in memory.
const most_frames = 1_000_000
const most_colors = 500_000_000  // There's one for each bulb in each frame.

// A show that's only listed can be of any size.
pub type Purpose = play | list

const bulb_keys: [Str] = ["supply", "bulbs", "watts", "idle"]

// The things of one kind that have been named so far.
type Names<T> { kind: Text, things: Map<Text, T> = Map() }

fn Names.define(edit self, statement: Statement, take thing: T) {
  @define_as(statement.name(), statement, thing)
}

fn Names.define_as(edit self, name: Str, statement: Statement, take thing: T) {
  if @things.put(name, thing) is not none {
    fail statement.mistake("there's already one {@kind} named '{name}'")
  }
}

fn Names.find(self, statement: Statement, name: Str) -> read T {
  @things.get(name) else fail statement.mistake("there's no {@kind} named '{name}'")
}

// One of the stretches of one of the show's strings.
data StretchId { string: Size, stretch: Size }

type Reader {
  purpose: Purpose,
  show: Show = Show { timing: timing_for(default_length_ms, default_fps, default_ease_ms) },
  supplies: Names<Size> = Names { kind: "supply" },
  hooks: Names<Point> = Names { kind: "hook" },
  trunks: Names<Trunk> = Names { kind: "trunk" },
  strand_lines: Map<Text, Int> = Map(),  // The line of each stretch's strand.
  stretches: Names<Shape> = Names { kind: "string" },
  on_names: Names<List<StretchId>> = Names { kind: "string" },  // What each name in on= reaches.
  effects: Names<Size> = Names { kind: "effect" },
  show_line: Int? = none,
}
  claim is_wired(@show.strings, @show.bulbs.size)
  claim every string in @show.strings { is_hung(string, @show.bulbs) }
  claim skips_spares(@show.effects, @show.bulbs)

pub fn read_show(text: Str, purpose: Purpose = :play) -> Show {
  claim if succeeds and purpose is :play { is_small_enough(result) }
  claim if succeeds { skips_spares(result.effects, result.bulbs) }
  claim if succeeds { starts_in_time(result) }
  claim if succeeds { power.can_idle(result) }
  claim if succeeds { is_wired(result.strings, result.bulbs.size) }
  claim if succeeds {
    every string in result.strings { is_hung(string, result.bulbs) }
  }

  // Wiring order is the order of the file's lines.
  claim if succeeds {
    if parse_all(text) returns lines { names_of(result.strings) == wiring_order(lines) }
  }

  lines = parse_all(text)
  for statement in lines { _ = kind_of(statement) }  // A misspelled kind explains other mistakes.

  var reader = Reader { purpose }
  reader.read_pass(:parts, lines)
  reader.strand_lines = find_stretches(lines)
  reader.read_pass(:stretches, lines)
  reader.read_pass(:lights, lines)
  reader.read_pass(:effects, lines)
  if reader.show.strings.is_empty() {
    fail Mistake { line: none, message: "there are no lights. Add a string or a spiral" }
  }

  reader.check_idle_draws()

  reader.show
}

fn Reader.read_pass(edit self, pass: Pass, lines: [Statement]) {
  spec before = names_of((old @show).strings)
  claim if succeeds {
    names_of(@show.strings) == before + if pass is :lights { wiring_order(lines) } else { [] }
  }

  // The timing is settled before there are any effects.
  claim if succeeds and pass is not :effects { @show.effects.size == (old @show).effects.size }
  claim if succeeds and pass is :effects and starts_in_time(old @show) { starts_in_time(@show) }

  claim if succeeds and @purpose is :play and is_small_enough(old @show) { is_small_enough(@show) }

  for at, statement in lines {
    invariant names_of(@show.strings)
      == before + if pass is :lights { wiring_order(lines[..at]) } else { [] }

    kind = kind_of(statement)
    match pass {
      :stretches if @strand_line_for(kind, statement) is not none => @add_stretch(statement)
      :lights if @strand_line_for(kind, statement) is some(line) => refuse_bulbs(statement, line)
      else => if kind.pass == pass { @add(kind, statement) }
    }

    // This can't wait for the last line, since the bulbs alone could use up the memory.
    if @purpose is :play { @check_size() }
  }
}

fn Reader.add(edit self, kind: Kind, statement: Statement) {
  proved require kind.name == statement.kind
  claim if succeeds {
    names_of(@show.strings)
      == names_of(old @show.strings) + if has_bulbs(statement) { [statement.label] } else { [] }
  }

  claim if succeeds and kind.pass is :effects and starts_in_time(old @show) {
    starts_in_time(@show)
  }

  match kind {
    :show => @set_timing(statement)
    :supply => @add_supply(statement)
    :hook => @add_hook(statement)
    :trunk => @add_trunk(statement)
    :panel => @add_panel(statement)
    :box => @add_box(statement)
    :string | :spiral => @add_string(statement)
    :strand => @add_strand(statement)
    :glow => @add_glow(statement)
    :chase => @add_chase(statement)
    :twinkle => @add_twinkle(statement)
    :sweep => @add_sweep(statement)
  }
}

// Whether a line can start with this word.
pub fn is_kind(word: Str) -> Bool { Kind.from_name(word) is not none }

fn kind_of(statement: Statement) -> Kind {
  claim if succeeds { result.name == statement.kind }

  if Kind.from_name(statement.kind) is some(kind) { return kind }
  kinds = Kind.all.map(kind => kind.name).join(", ")
  fail statement.mistake("a line can't start with '{statement.kind}'. Use one of {kinds}")
}

fn Reader.set_timing(edit self, statement: Statement) {
  statement.refuse_name()
  statement.allow_only(["length", "fps", "ease"])
  if @show_line is not none { fail statement.mistake("there's already a show line") }
  @show_line = statement.line

  fps = statement.whole("fps", 1, most_fps, fallback: default_fps)
  length_ms = statement.thousandths("length", fallback: default_length_ms)
  if length_ms == 0 { fail statement.mistake("length must be more than 0") }
  ease_ms = statement.thousandths("ease", fallback: default_ease_ms)
  @show.timing = timing_for(length_ms, fps, ease_ms)
}

// Rounds both times up to whole frames.
fn timing_for(length_ms: Int, fps: Int, ease_ms: Int) -> Timing {
  Timing {
    frames: (length_ms * fps).ceil_div(1000),
    fps,
    ease_frames: max((ease_ms * fps).ceil_div(1000), 1),
  }
}

fn Reader.check_size(self) {
  claim succeeds == is_small_enough(@show)

  frames = @show.timing.frames
  if frames > most_frames {
    var message = "a show can have at most {most_frames.with_commas()} frames, "
    message += "but this has {frames.with_commas()}. Lower its length or fps"
    fail Mistake { line: @show_line, message }
  }

  most_bulbs = most_colors / frames
  if @show.bulbs.size > most_bulbs {
    var message = "a show's frames times its bulbs can be at most {most_colors.with_commas()}. "
    message += "With {frames.with_noun("frame", "frames")}, that's {most_bulbs.with_commas()} bulbs, "
    message += "spare ones included. Lower its length or fps, or use fewer bulbs"
    fail Mistake { line: @show_line, message }
  }
}

fn Reader.add_supply(edit self, statement: Statement) {
  statement.allow_only(["watts"])
  @supplies.define(statement, @show.supplies.size)
  @show.supplies.push(Supply {
    name: statement.name(),
    limit: statement.thousandths("watts"),
    line: statement.line,
  })
}

fn Reader.check_idle_draws(self) {
  claim fails == not power.can_idle(@show)

  for index, supply in @show.supplies {
    idle = power.idle_draw(@show, index)
    if idle > power.budget(supply) {
      message = "this supply's bulbs draw {power.watts_text(idle)} even when they're dark"
      fail Mistake { line: supply.line, message }
    }
  }
}

fn Reader.add_hook(edit self, statement: Statement) {
  statement.allow_only(["at"])
  @hooks.define(statement, statement.point("at"))
}

fn Reader.add_trunk(edit self, statement: Statement) {
  statement.allow_only(["at", "radius", "height"])
  trunk = Trunk {
    base: statement.point("at"),
    radius: statement.number("radius", shortest),
    height: statement.number("height", shortest),
  }

  @trunks.define(statement, trunk)
  @show.trunks.push(trunk)
}

fn Reader.add_panel(edit self, statement: Statement) {
  statement.refuse_name()
  statement.allow_only(["corners", "color"])
  corners = statement.points("corners")
  if corners.size < 3 {
    fail statement.mistake("a panel needs at least three corners")
  }

  @show.panels.push(Panel { corners, color: parse_color(statement, statement.text("color")) })
}

// A box is the three of its faces that the picture shows, shaded so that they stand apart.
fn Reader.add_box(edit self, statement: Statement) {
  statement.refuse_name()
  statement.allow_only(["from", "to", "color"])
  (from, to) = (statement.point("from"), statement.point("to"))
  (low, high) = (from.min(to), from.max(to))
  front = parse_color(statement, statement.text("color"))
  @show.panels.extend([
    Panel {
      corners: [
        high,
        vec3(high.x, low.y, high.z),
        vec3(high.x, low.y, low.z),
        vec3(high.x, high.y, low.z),
      ],
      color: front.at_level(0.6),
    },
    Panel {
      corners: [
        high,
        vec3(high.x, high.y, low.z),
        vec3(low.x, high.y, low.z),
        vec3(low.x, high.y, high.z),
      ],
      color: front.plus(front.at_level(0.2)),
    },
    Panel {
      corners: [
        high,
        vec3(low.x, high.y, high.z),
        vec3(low.x, low.y, high.z),
        vec3(high.x, low.y, high.z),
      ],
      color: front,
    },
  ])
}

fn Reader.read_shape(self, statement: Statement) -> Shape {
  if kind_of(statement) is :spiral { @spiral_shape(statement) } else { @string_shape(statement) }
}

fn Reader.string_shape(self, statement: Statement) -> Shape {
  statement.allow_only(["hooks", "sag", "length"] + bulb_keys)
  hooks: List<Point> = statement.list("hooks").map(name => @hooks.find(statement, name))
  if hooks.size < 2 { fail statement.mistake("a string needs at least two hooks") }
  for at in 1..hooks.size {
    if (hooks[at] - hooks[at - 1]).length() < shortest / 2 {
      fail statement.mistake("hooks {at} and {at + 1} of this string are in the same place")
    }
  }

  wire = hang(statement, hooks)
  Shape { name: statement.name(), wire, hooks }
}

fn hang(statement: Statement, hooks: [Point]) -> Wire {
  if not statement.has("length") {
    return Wire.with_sag(hooks, statement.number("sag", 0, fallback: 0))
  }

  if statement.has("sag") { fail statement.mistake("give sag= or length=, but not both") }
  length = statement.number("length", shortest)
  Wire.with_length(hooks, length) catch TooShort(short) {
    needed = (short.needed * 1000).ceil() / 1000
    fail statement.mistake("the string is too short. These hooks need {needed} m")
  }
}

fn Reader.spiral_shape(self, statement: Statement) -> Shape {
  statement.allow_only(["trunk", "from", "to", "turns"] + bulb_keys)
  trunk = @trunks.find(statement, statement.text("trunk"))
  from = statement.number("from", 0, trunk.height, fallback: 0)
  to = statement.number("to", 0, trunk.height, fallback: trunk.height)
  turns = statement.number("turns", -largest)
  if turns.abs() < 0.001 { fail statement.mistake("a spiral needs some turns") }
  wire = Wire.spiral(trunk.base + vec3(0, from, 0), to - from, trunk.radius, turns)
  Shape { name: statement.name(), wire, hooks: [] }
}

fn Reader.add_string(edit self, statement: Statement) {
  shape = @read_shape(statement)
  @on_names.define(statement, [StretchId { string: @show.strings.size, stretch: 0 }])
  supply = @supplies.find(statement, statement.text("supply"))
  bulb_count = statement.whole("bulbs", 1)
  (full, idle) = read_watts(statement)
  bulbs = shape.wire.even_distances(bulb_count).map(along => {
    Bulb { position: shape.wire.point_at(along), along, stretch: 0, supply, idle, full }
  })

  @wire_in(shape.name, Route([shape]), none, bulbs)
}

// Puts a string and its bulbs at the end of the wiring order.
fn Reader.wire_in(
  edit self,
  take name: Text,
  take route: Route,
  strand: Strand?,
  take bulbs: List<Bulb>,
) {
  proved require is_hung(
    LightString { name, route, strand, first_bulb: 0, bulb_count: bulbs.size },
    bulbs,
  )

  spec before = @show
  first_bulb = @show.bulbs.size
  @show.strings.push(LightString { name, route, strand, first_bulb, bulb_count: bulbs.size })
  @show.bulbs.append(bulbs)
  prove every string in before.strings { is_hung(string, @show.bulbs) }
  prove is_hung(@show.strings[before.strings.size], @show.bulbs)
}

// Returns one bulb's full and idle power, in milliwatts.
fn read_watts(statement: Statement) -> (Int, Int) {
  full = statement.thousandths("watts", most_bulb_watts)
  (full, statement.thousandths("idle", most_bulb_watts, fallback: 0))
}

// The rest is for claims.
spec fn is_small_enough(show: Show) -> Bool {
  show.timing.frames <= 1_000_000 and show.timing.frames * show.bulbs.size <= 500_000_000
}

spec fn starts_in_time(show: Show) -> Bool {
  every effect in show.effects {
    effect.start < F64(show.timing.frames) / F64(show.timing.fps)
  }
}

spec fn names_of(strings: [LightString]) -> List<Text?> { strings.map(string => some(string.name)) }

spec fn wiring_order(lines: [Statement]) -> List<Text?> {
  lines.filter(line => has_bulbs(line)).map(line => line.label)
}

// A string or a spiral with no supply is only a stretch.
spec fn has_bulbs(line: Statement) -> Bool {
  line.kind == "strand" or ((line.kind == "string" or line.kind == "spiral") and line.has("supply"))
}
