// Reads the lines that describe effects.
part of reader

const effect_keys: [Str] = [
  "on", "color", "brightness", "start", "end", "fade", "priority", "floor",
]

fn Reader.add_glow(edit self, statement: Statement) {
  statement.allow_only(effect_keys)
  @add_effect(statement, :glow, @wire_targets(statement))
}

fn Reader.add_chase(edit self, statement: Statement) {
  statement.allow_only(effect_keys + ["speed", "spacing", "tail"])
  spacing = statement.number("spacing", shortest, fallback: 2)
  chase = Chase {
    speed: statement.number("speed", -largest, fallback: 2),
    spacing,
    tail: statement.number("tail", shortest, spacing, fallback: spacing / 2),
  }

  @add_effect(statement, :chase(chase), @wire_targets(statement))
}

fn Reader.add_twinkle(edit self, statement: Statement) {
  statement.allow_only(effect_keys + ["period", "density", "seed"])
  twinkle = Twinkle {
    period: statement.number("period", shortest, fallback: 1),
    chance: statement.number("density", 0, 100, fallback: 30) / 100,
    seed: statement.whole("seed", 0, fallback: @show.effects.size),
  }

  @add_effect(statement, :twinkle(twinkle), @wire_targets(statement))
}

fn Reader.add_sweep(edit self, statement: Statement) {
  statement.allow_only(effect_keys + ["toward", "width", "period"])
  toward: Point = if statement.has("toward") { statement.point("toward") } else { vec3(1, 0, 0) }
  direction = toward.normalize() else fail statement.mistake("toward can't be 0,0,0")

  var targets = @wire_targets(statement), nearest = F64.infinity(), farthest = -F64.infinity()
  for edit target in targets {
    target.distance = @show.bulbs[target.bulb].position.dot(direction)
    nearest = min(nearest, target.distance)
    farthest = max(farthest, target.distance)
  }

  for edit target in targets { target.distance -= nearest }
  sweep = Sweep {
    period: statement.number("period", shortest, fallback: 3),
    width: statement.number("width", shortest, fallback: 2),
    extent: farthest - nearest,
  }

  @add_effect(statement, :sweep(sweep), targets)
}

// Returns the bulbs that an effect is on, measured as if its stretches were joined end to end.
fn Reader.wire_targets(self, statement: Statement) -> List<Target> {
  var targets = List<Target>(), wire_before = 0.0
  for id in @chosen_stretches(statement) {
    string = @show.strings[id.string]
    leg = string.route.stretches[id.stretch].leg
    for bulb in @show.bulbs_on(string, id.stretch) {
      targets.push(Target { bulb, distance: wire_before + (@show.bulbs[bulb].along - leg.start) })
    }

    wire_before += leg.length
  }

  targets
}

fn Reader.chosen_stretches(self, statement: Statement) -> List<StretchId> {
  names: List<Str> = if statement.has("on") {
    statement.list("on")
  } else {
    @show.strings.map(string => string.name[..])
  }

  var chosen = Set<StretchId>()
  for name in names {
    for id in @on_names.find(statement, name) {
      if chosen.has(id) {
        stretch = @show.strings[id.string].route.stretches[id.stretch].name
        how = if names.count(other => other == stretch) > 1 { "lists" } else { "reaches" }
        fail statement.mistake("on= {how} '{stretch}' twice")
      }

      chosen.add(id)
    }
  }

  chosen.keys()
}

fn Reader.add_effect(
  edit self,
  statement: Statement,
  pattern: Pattern,
  take targets: List<Target>,
) {
  proved require every target in targets { is_on_stretch(@show.bulbs, target.bulb) }

  @effects.define(statement, @show.effects.size)
  length = @show.timing.seconds()
  start = statement.number("start", 0, length, fallback: 0)
  if start >= length {
    fail statement.mistake("an effect has to start before the show ends, at {length} s")
  }

  end = statement.number("end", 0, fallback: length)
  if end <= start {
    fail statement.mistake("an effect has to start before it ends")
  }

  effect = Effect {
    name: statement.name(),
    pattern,
    targets,
    palette: read_palette(statement),
    brightness: statement.number("brightness", 0, 100, fallback: 100) / 100,
    start,
    end,
    fade: statement.number("fade", 0, fallback: 0),
    priority: statement.whole("priority", -largest, fallback: 0),
    floor: statement.whole("floor", 0, 100, fallback: 0),
  }

  @show.effects.push(effect)
}

fn read_palette(statement: Statement) -> Palette {
  if not statement.has("color") { return [color.Named.warm.color()] }
  statement.list("color").map(text => parse_color(statement, text))
}

fn parse_color(statement: Statement, text: Str) -> Color {
  if Color.parse(text) is some(known) { return known }
  names = color.Named.all.map(named => named.name).join(", ")
  fail statement.mistake("'{text}' isn't a color. Use #rrggbb or one of {names}")
}
