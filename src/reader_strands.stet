// Reads the lines that describe strands, and the strings and spirals that they run along.
part of reader

// Returns each stretch's name, with the line of the one strand that runs along it. This comes
// before any bulbs are hung. So a misspelled stretch is what's reported, and not the string that it
// leaves without bulbs.
fn find_stretches(lines: [Statement]) -> Map<Text, Int> {
  var shapes = Set<Text>(), strands = Names<Statement> { kind: "strand" }
  for statement in lines {
    kind = kind_of(statement)
    if kind is :string | :spiral and statement.label is some(name) { shapes.add(name) }
    if kind is :strand { strands.define(statement, statement) }
  }

  var strand_lines = Map<Text, Int>()
  for own_name, strand in strands.things {
    if shapes.has(own_name) {
      fail strand.mistake("there's already a string or a spiral named '{own_name}'")
    }

    for name in strand.list("along") {
      if not shapes.has(name) {
        fail strand.mistake(
          if strands.things.has(name) {
            "'{name}' is a strand, but a stretch has to be a string or a spiral"
          } else {
            "there's no string or spiral named '{name}'"
          }
        )
      }

      if strand_lines.get(name) is some(line) {
        fail strand.mistake("'{name}' is used twice. It's already in the strand on line {line}")
      }

      strand_lines[name] = strand.line
    }
  }

  strand_lines
}

// If this line is a stretch, returns the line of its strand.
fn Reader.strand_line_for(self, kind: Kind, statement: Statement) -> Int? {
  if kind is not :string | :spiral { return none }
  @strand_lines.get(try statement.label)
}

fn Reader.add_stretch(edit self, statement: Statement) {
  @stretches.define(statement, @read_shape(statement))
}

// This waits for the pass that reads the other lines' bulbs, so that those mistakes come in order.
fn refuse_bulbs(stretch: Statement, strand_line: Int) {
  for key in bulb_keys {
    if stretch.has(key) {
      role = "'{stretch.name()}' is a stretch of the strand on line {strand_line}"
      fail stretch.mistake("{role}: it can't have its own {key}=")
    }
  }
}

fn Reader.add_strand(edit self, statement: Statement) {
  statement.allow_only(["along", "pitch", "lead", "set"] + bulb_keys)
  route = Route(statement.list("along").map(name => @stretches.find(statement, name)))
  strand = read_strand(statement, route)
  supply = @supplies.find(statement, statement.text("supply"))
  bulb_count = count_bulbs(statement, strand, route)
  (full, idle) = read_watts(statement)
  bulbs = List.filled_by(bulb_count, at => {
    along = strand.along(at)
    Bulb {
      position: route.point_at(along),
      along,
      stretch: route.stretch_at(along),
      supply,
      idle,
      full,
    }
  })

  // An effect can be on any one stretch, or on the whole strand.
  string = @show.strings.size
  ids = List.filled_by(route.stretches.size, stretch => StretchId { string, stretch })
  for id in ids {
    @on_names.define_as(route.stretches[id.stretch].name, statement, [id])
  }

  @on_names.define(statement, ids)
  @wire_in(statement.name(), route, strand, bulbs)
}

fn read_strand(statement: Statement, route: Route) -> Strand {
  if statement.has("bulbs") == statement.has("set") {
    fail statement.mistake("a strand needs bulbs= or set=, but not both")
  }

  strand = Strand {
    lead: statement.number("lead", 0, fallback: 0),
    pitch: statement.number("pitch", shortest),
    set: if statement.has("set") { statement.whole("set", 1) } else { none },
  }

  if not route.reaches(strand.along(0)) {
    length = route.length().round_to(6)
    fail statement.mistake("lead is past the end of the route, which is {length} m long")
  }

  strand
}

fn count_bulbs(statement: Statement, strand: Strand, route: Route) -> Size {
  proved require is_in_range(strand, 1)
  claim if succeeds { 1 <= result <= 1_000_000 }
  claim if succeeds { is_fewest_sets(strand, route, result) }

  set = strand.set else return statement.whole("bulbs", 1)
  room = strand.room_on(route)
  count = (room + set - 1) / set * set
  if count > largest {
    fail statement.mistake("these sets come to {count} bulbs, but a strand has at most {largest}")
  }

  proof later_bulbs_are_further(strand, Int(room), Int(count))
  proof later_bulbs_are_further(strand, Int(count) - set, Int(room) - 1)
  Int(count)
}
