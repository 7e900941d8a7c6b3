// These tests run the real main on a simulated machine.
import server/scenarios {
  CommandResult, read_file, read_file_bytes, run_command, start_command, write_file,
}
import sim

// Runs a scene on a machine that has the program, and just these files.
fn with_files(files: [(Str, [u8])], scene: fn()) {
  scenarios.run(main, autostart: false, files: files, scene)
}

// Runs one command, with the show on its standard input.
fn result_for(command: Str, show: Str) -> CommandResult {
  var result = CommandResult {}
  with_files([], () => { result = run_command("{command} -", input: show) })

  result
}

fn output_for(command: Str, show: Str) -> Text { result_for(command, show).stdout }

const porch = """
  supply plug watts=1.065
  hook left at=0,2,0
  hook right at=4,2,0
  string eaves hooks=left,right sag=0.5 supply=plug bulbs=3 watts=0.765
  show length=1.5 fps=2 ease=0
  glow base color=#0000c8,#00c800
  glow flash color=#ff0000 start=0.5 end=1 priority=1
  """

fn with_porch(scene: fn()) { with_files([("porch", porch)], scene) }

const positions = """
  bulb,string,supply,along,x,y,z
  0,eaves,plug,0.000,0.000,2.000,0.000
  1,eaves,plug,2.081,2.000,1.500,0.000
  2,eaves,plug,4.162,4.000,2.000,0.000

  """

test "bulbs are listed from a file or standard input, and printed or saved" with scenarios {
  with_porch(() => {
    expect run_command("bulbs porch") == CommandResult { stdout: positions }
    expect run_command("bulbs -", input: porch) == CommandResult { stdout: positions }
    expect run_command("bulbs porch -o saved") == CommandResult {}
    expect read_file("saved") == positions
  })
}

// The spiral goes clockwise from the front, and each quarter turn takes hypot(0.5, pi / 4) m of
// wire.
const two_supplies = """
  show length=2 fps=1 ease=2
  supply plug watts=1
  supply yard watts=0.5
  hook left at=0,2,0
  hook right at=3,2,4
  trunk oak at=6,0.25,1 radius=0.5 height=4
  string eaves hooks=right,left supply=plug bulbs=2 watts=0.765
  spiral wrap trunk=oak from=3 to=1 turns=-1 supply=yard bulbs=5 watts=0.765
  glow early color=#640000 end=1
  glow late color=#0000c8 start=1
  """

test "each bulb is listed with its own number, string, supply and place" with scenarios {
  expect output_for("bulbs", two_supplies) == """
    bulb,string,supply,along,x,y,z
    0,eaves,plug,0.000,3.000,2.000,4.000
    1,eaves,plug,5.000,0.000,2.000,0.000
    2,wrap,yard,0.000,6.000,3.250,1.500
    3,wrap,yard,0.931,5.500,2.750,1.000
    4,wrap,yard,1.862,6.000,2.250,0.500
    5,wrap,yard,2.793,6.500,1.750,1.000
    6,wrap,yard,3.724,6.000,1.250,1.500

    """
}

test "the table has each bulb's color in each frame" with scenarios {
  expected = """
    frame,seconds,bulb,string,red,green,blue
    0,0.000,0,eaves,0,0,200
    0,0.000,1,eaves,0,200,0
    0,0.000,2,eaves,0,0,200
    1,0.500,0,eaves,255,0,100
    1,0.500,1,eaves,255,100,0
    1,0.500,2,eaves,255,0,100
    2,1.000,0,eaves,0,0,200
    2,1.000,1,eaves,0,200,0
    2,1.000,2,eaves,0,0,200

    """
  with_porch(() => {
    expect run_command("table porch") == CommandResult { stdout: expected }
  })
}

test "the picture steps each bulb through the table's colors" with scenarios {
  with_porch(() => {
    circles = run_command("svg porch").stdout
      .lines()
      .filter(line => line.starts_with("<circle"))
      .map(line => Text(line))
    expect circles.size == 3
    expect circles[0].contains(`dur="1.5s" values="#0000c8;#ff0064;#0000c8"`)
    expect circles[1].contains(`dur="1.5s" values="#00c800;#ff6400;#00c800"`)
    expect circles[1].contains(`fill="#ff6400"`)  // A still viewer gets the brightest frame.
  })
}

test "the power report says what's over, and what gives way" with scenarios {
  expected = """
    3 bulbs, 3 frames at 2 fps

    Supply plug, limit 1.065 W
      eaves has 3 bulbs on 4.16 m of wire, and its lowest is 1.50 m up.
      The show asks for up to 1.365 W, at 0.50 s, and is over the limit on 1 frame.
      After dimming it draws up to 1.065 W.
      base dims to 50%.
      flash isn't dimmed.

    """
  with_porch(() => {
    expect run_command("power porch") == CommandResult { stdout: expected }
    expect run_command("power -", input: porch.replace("1.065", "1.365")).stdout
      .ends_with("  The show draws up to 1.365 W, at 0.50 s, so nothing is dimmed.\n")
  })
}

test "each supply is reported by itself, and each effect only while it plays" with scenarios {
  expected = """
    7 bulbs, 2 frames at 1 fps

    Supply plug, limit 1 W
      eaves has 2 bulbs on 5.00 m of wire, and its lowest is 2.00 m up.
      The show draws up to 0.4 W, at 1.00 s, so nothing is dimmed.

    Supply yard, limit 0.5 W
      wrap has 5 bulbs on 3.72 m of wire, and its lowest is 1.25 m up.
      The show asks for up to 1 W, at 1.00 s, and is over the limit on 1 frame.
      After dimming it draws up to 0.5 W.
      early isn't dimmed.
      late dims to 50%.

    """
  expect output_for("power", two_supplies) == expected
}

// The wave has left the porch for the tree before the flash puts the candle out.
test "an effect isn't reported as dimmed while its light is elsewhere" with scenarios {
  show = """
    show length=4 fps=1 ease=0
    supply plug watts=0.75
    supply yard watts=9
    hook left at=0,2,0
    hook right at=2,2,0
    trunk oak at=3,0,0 radius=0.1 height=2
    string eaves hooks=left,right supply=plug bulbs=1 watts=0.765
    spiral wrap trunk=oak turns=2 supply=yard bulbs=1 watts=0.765
    sweep wave color=blue period=4 width=2
    glow candle color=#100000 on=eaves
    glow flash color=white on=eaves start=3 priority=1
    """
  expect output_for("table", show).contains("\n1,1.000,0,eaves,36,70,255\n")
  expect output_for("power", show).contains("  wave isn't dimmed.\n  candle dims to 0%.\n")
}

fn circles_for(show: Str) -> List<Text> {
  svg = output_for("svg", show)
  svg.lines().filter(line => line.starts_with("<circle")).map(line => Text(line))
}

// The scene is 11 m wide and 3 m high, so it's drawn at 100 pixels to the meter.
test "the picture has each bulb in its place, and never blends two frames" with scenarios {
  show = """
    show length=2 fps=1
    supply plug watts=9
    hook left at=0,1,0
    hook middle at=8,3,0
    hook right at=11,2,0
    string steady hooks=left,middle supply=plug bulbs=3 watts=1
    string flashing hooks=right,middle supply=plug bulbs=1 watts=1
    glow base color=#010203,#a0b0c0
    glow flash color=#100000 on=flashing start=1
    """
  expect circles_for(show) == [
    `<circle cx="50" cy="250" r="2.5" fill="#010203"/>`,
    `<circle cx="450" cy="150" r="2.5" fill="#a0b0c0"/>`,
    `<circle cx="850" cy="50" r="2.5" fill="#010203"/>`,
    `<circle cx="1000" cy="100" r="2.5" fill="#b0b0c0"><animate attributeName="fill" calcMode="discrete" repeatCount="indefinite" dur="2s" values="#a0b0c0;#b0b0c0"/></circle>`,
  ]
}

test "the picture fades only the bulbs that are behind a trunk" with scenarios {
  expect circles_for(two_supplies).map(circle => circle.contains("opacity"))
    == [false, false, false, true, true, false, false]
}

test "each failure has its exit code, and leaves files alone" with scenarios {
  with_porch(() => {
    write_file("saved", "before")
    expect run_command("bulbs - -o saved", input: "\nhook a")
      == CommandResult { exit_code: 1, stderr: "lights: line 2: hook needs at=\n" }
    expect run_command("bulbs x -o saved")
      == CommandResult { exit_code: 2, stderr: "lights: \"x\": no such file or folder\n" }
    expect run_command("bulbs porch -o ./porch")
      == CommandResult { exit_code: 2, stderr: "lights: --out would overwrite the show\n" }
    expect run_command("bulbs porch -o missing/saved").exit_code == 3
    expect read_file("saved") == "before" and read_file("porch") == porch
  })
}

test "a show on standard input isn't overwritten by its own output" with scenarios {
  with_porch(() => {
    expect run_command("bulbs - -o porch", input: porch)
      == CommandResult { exit_code: 2, stderr: "lights: --out would overwrite the show\n" }
    expect read_file("porch") == porch
  })
}

const overwrites_a_show = "lights: --out would overwrite a show\n"

test "a show that's changed on its way through a pipe isn't overwritten" with scenarios {
  with_porch(() => {
    expect run_command("power - -o porch", input: porch.replace("1.065", "2"))
      == CommandResult { exit_code: 2, stderr: overwrites_a_show }
    expect read_file("porch") == porch
  })
}

test "another show isn't overwritten, even if it isn't finished" with scenarios {
  draft = "\u{feff}# Next year, not finished.\n\n  hook a at=0,2,0\nstring eaves hooks=a,b bulbs=\n"
  with_porch(() => {
    write_file("draft.txt", draft)
    expect run_command("svg porch -o draft.txt")
      == CommandResult { exit_code: 2, stderr: overwrites_a_show }
    expect read_file("draft.txt") == draft
  })
}

// What can come before a file's first word. U+4E0A has a line feed's byte in UTF-16.
table Filler   | text: Str           | times: Size {
  mark         | "\u{feff}"          | 1
  spaces       | " \t\u{c}"          | 1
  blank_line   | "\r\n"              | 1
  blank_page   | "\n"                | 5000
  comment      | "# café \u{4e0a}\n" | 1
  hidden_line  | "#show length=1\n"  | 1
  long_comment | "#"                 | 5000
}

table FirstWord | text: Str    | is_kind: Bool {
  show          | "show"       | true
  supply        | "supply"     | true
  hook          | "hook"       | true
  trunk         | "trunk"      | true
  string        | "string"     | true
  spiral        | "spiral"     | true
  strand        | "strand"     | true
  box           | "box"        | true
  panel         | "panel"      | true
  glow          | "glow"       | true
  chase         | "chase"      | true
  twinkle       | "twinkle"    | true
  sweep         | "sweep"      | true
  shorter       | "sho"        | false
  longer        | "twinkles"   | false
  capital       | "Show"       | false
  with_hash     | "show#1"     | false
  heading       | "hook,x,y"   | false
  foreign       | "\u{173}how" | false
  second        | "a\nshow"    | false
}

type Saved = utf8 | latin1_comment | utf16_le | utf16_be

fn saved_as(text: Str, saved: Saved) -> List<u8> {
  units = "\u{feff}{text}".to_utf16()
  match saved {
    :utf8 => text.bytes
    :latin1_comment => concat(["# caf", [0xe9], "\n", text])
    :utf16_le => units.flat_map(unit => unit.le_bytes())
    :utf16_be => units.flat_map(unit => unit.be_bytes())
  }
}

test "a file is kept if it begins as a show does, and is otherwise replaced" (
  fillers: [Filler?; 4],
  word: FirstWord,
  rest: Text?,
  saved: Saved,
  is_piped: Bool,
) with scenarios {
  var text = ""
  for filler in fillers.filter_map(each => each) {
    text += filler.text.repeat(filler.times) + if filler is :long_comment { "\n" } else { "" }
  }

  text += word.text
  if rest is some(more) { text += "{sim.one_of([" ", "\t", "\n", "\r\n"])}{more}" }
  before = saved_as(text, saved)
  command =
    "{sim.one_of(["svg", "table", "power", "bulbs"])} {if is_piped { "-" } else { "porch" }}"
  with_porch(() => {
    write_file("out", before)
    result = run_command("{command} -o out", input: porch)
    if word.is_kind {
      expect result == CommandResult { exit_code: 2, stderr: overwrites_a_show }
      expect read_file_bytes("out") == before
    } else {
      expect result == CommandResult {}
      expect read_file("out") == run_command(command, input: porch).stdout
    }
  })
}

test "earlier output is replaced, and so is a file with no words" with scenarios {
  command = each("svg", "table", "power", "bulbs")
  with_porch(() => {
    for before in [run_command("{command} porch").stdout, "", "\u{feff}\n# show"] {
      write_file("out", before)
      expect run_command("bulbs porch -o out") == CommandResult {}
      expect read_file("out") == positions
    }
  })
}

test "a copy of the show isn't overwritten" with scenarios {
  with_porch(() => {
    write_file("spare", porch)
    expect run_command("bulbs porch -o spare")
      == CommandResult { exit_code: 2, stderr: overwrites_a_show }
    expect read_file("spare") == porch
  })
}

test "the file that's being read isn't overwritten, however it begins" with scenarios {
  text = "shwo length=1\n{porch}"
  with_files([("typo", text)], () => {
    expect run_command("bulbs {each("typo", "-")} -o typo", input: text)
      == CommandResult { exit_code: 2, stderr: "lights: --out would overwrite the show\n" }
    expect read_file("typo") == text
  })
}

test "a reader that goes away ends the tool with 141" with scenarios {
  with_porch(() => {
    process = start_command("bulbs porch")
    process.close_output()
    expect process.wait_for_exit(1m) == 141
  })
}

const two_scenes = """
  show length=10 fps=20 ease=1
  supply plug watts=14.8
  hook left at=0,2.5,0
  hook right at=4,2.5,0
  string eaves hooks=left,right sag=0.5 supply=plug bulbs=50 watts=0.3
  glow opening color=#c80000 end=5
  glow finale color=white start=5 priority=1
  """

test "an opening isn't dimmed for a finale that it never meets" with scenarios {
  expected = """
    50 bulbs, 200 frames at 20 fps

    Supply plug, limit 14.8 W
      eaves has 50 bulbs on 4.16 m of wire, and its lowest is 2.00 m up.
      The show asks for up to 15 W, at 5.00 s, and is over the limit on 100 frames.
      After dimming it draws up to 14.765 W.
      opening isn't dimmed.
      finale dims to 98%.

    """
  with_files([("porch", two_scenes)], () => {
    expect run_command("power porch") == CommandResult { stdout: expected }
    rows = run_command("table porch").stdout
    expect rows.lines()[1..1 + 100 * 50].all(row => row.ends_with(",eaves,200,0,0"))
  })
}

// A step of a channel costs a milliwatt.
const one_bulb = """
  hook left at=0,2,0
  hook right at=4,2,0
  string eaves hooks=left,right supply=plug bulbs=1 watts=0.765
  """

// Checks the table of an eight-frame show that has `one_bulb` and then these lines. `strings` has
// each one-bulb string's colors, frame by frame.
fn expect_table(lines: Str, strings: [(Str, Str)]) {
  show = """
    show length=8 fps=1 ease=4
    {one_bulb}
    {lines}
    """
  var expected = "frame,seconds,bulb,string,red,green,blue\n"
  for frame in 0..8 {
    for bulb, (name, colors) in strings {
      expected += "{frame},{frame}.000,{bulb},{name},{colors.words().list()[frame]}\n"
    }
  }

  with_files([("porch", show)], () => {
    expect run_command("table porch") == CommandResult { stdout: expected }
  })
}

const finale = "250,250,250 250,250,250 250,250,250 250,250,250"

test "a priority that's over isn't eased, even where the show loops" with scenarios {
  lines = """
    supply plug watts=0.75
    glow opening color=#c80000 end=4
    glow finale color=white start=4 priority=1
    """
  expect_table(lines, [("eaves", "200,0,0 200,0,0 200,0,0 200,0,0 {finale}")])
}

test "a priority is eased for just the overloaded frames that it lights" with scenarios {
  lines = """
    supply plug watts=0.75
    glow opening color=#c80000 end=5
    glow finale color=white start=4 priority=1
    """
  expect_table(lines, [("eaves", "200,0,0 150,0,0 100,0,0 50,0,0 {finale}")])
}

test "a higher priority eases while a lower one that's about to end stays at full" with scenarios {
  lines = """
    supply plug watts=0.3
    glow opening color=#640000 end=4
    glow background color=#0000c8 priority=1
    glow flash color=#00c800 start=4 end=5 priority=2
    """
  colors = "100,0,200 100,0,200 100,0,200 100,0,150 0,200,100 0,0,150 0,0,200 0,0,200"
  expect_table(lines, [("eaves", colors)])
}

test "a priority isn't eased for its light on another supply" with scenarios {
  lines = """
    supply plug watts=0.75
    supply yard watts=1
    string rail hooks=left,right supply=yard bulbs=1 watts=0.765
    glow opening color=#c80000 end=4 on=eaves
    glow candle color=#c80000 on=rail
    glow finale color=white start=4 priority=1 on=eaves
    """
  eaves = "200,0,0 200,0,0 200,0,0 200,0,0 {finale}"
  expect_table(lines, [("eaves", eaves), ("rail", "200,0,0 ".repeat(8))])
}

test "a priority that's playing but dark isn't eased" with scenarios {
  lines = """
    supply plug watts=0.75
    glow flash color=white start=2 end=3 priority=1
    glow encore color=#c80000 start=2 fade=1
    """
  colors = "0,0,0 0,0,0 250,250,250 200,0,0 200,0,0 200,0,0 200,0,0 200,0,0"
  expect_table(lines, [("eaves", colors)])
}

test "effects of equal priority dim together, though only one meets the overload" with scenarios {
  lines = """
    supply plug watts=0.75
    glow opening color=#c80000 end=4
    glow candle color=#0000c8
    glow finale color=white start=4 priority=1
    """
  expect_table(lines, [("eaves", "50,0,50 100,0,100 100,0,100 50,0,50 {finale}")])
}

// From the eaves to the rail is a link of 1 m, straight down.
const steps = """
  hook a at=0,2,0
  hook b at=2,2,0
  hook c at=2,1,0
  hook d at=3,1,0
  string rail hooks=c,d
  string eaves hooks=a,b
  """

test "a strand's bulbs take its own line's place, and the spare ones its name" with scenarios {
  show = """
    supply plug watts=10
    {steps}
    string door hooks=a,d supply=plug bulbs=2 watts=0.3
    strand main along=eaves,rail supply=plug bulbs=11 pitch=0.5 watts=0.3
    string post hooks=b,c supply=plug bulbs=1 watts=0.3
    """
  expect output_for("bulbs", show) == """
    bulb,string,supply,along,x,y,z
    0,door,plug,0.000,0.000,2.000,0.000
    1,door,plug,3.162,3.000,1.000,0.000
    2,eaves,plug,0.000,0.000,2.000,0.000
    3,eaves,plug,0.500,0.500,2.000,0.000
    4,eaves,plug,1.000,1.000,2.000,0.000
    5,eaves,plug,1.500,1.500,2.000,0.000
    6,eaves,plug,2.000,2.000,2.000,0.000
    7,main,plug,2.500,2.000,1.500,0.000
    8,rail,plug,3.000,2.000,1.000,0.000
    9,rail,plug,3.500,2.500,1.000,0.000
    10,rail,plug,4.000,3.000,1.000,0.000
    11,main,plug,4.500,3.000,1.000,0.000
    12,main,plug,5.000,3.000,1.000,0.000
    13,post,plug,0.500,2.000,1.500,0.000

    """
}

test "rounding doesn't push a bulb off the end of a stretch or a route" with scenarios {
  show = """
    supply plug watts=10
    hook a at=0,2,0
    hook b at=0.3,2,0
    hook c at=0.3,1.6,0
    strand main along=top,side supply=plug set=7 pitch=0.1 lead=0.1 watts=0.3
    string top hooks=a,b
    string side hooks=b,c
    """
  expect output_for("bulbs", show) == """
    bulb,string,supply,along,x,y,z
    0,top,plug,0.100,0.100,2.000,0.000
    1,top,plug,0.200,0.200,2.000,0.000
    2,top,plug,0.300,0.300,2.000,0.000
    3,side,plug,0.400,0.300,1.900,0.000
    4,side,plug,0.500,0.300,1.800,0.000
    5,side,plug,0.600,0.300,1.700,0.000
    6,side,plug,0.700,0.300,1.600,0.000

    """
}

test "comets and a glow's colors skip the spare bulbs, which stay dark" with scenarios {
  show = """
    show length=2 fps=1 ease=1
    supply plug watts=10
    {steps}
    strand main along=eaves,rail supply=plug bulbs=10 pitch=0.5 watts=0.3
    chase comet on=main color=#c80000 speed=2.5 spacing=4 tail=1
    glow stripes color=#006400,#000064
    glow step on=rail color=#0a0a0a
    """
  expect output_for("table", show) == """
    frame,seconds,bulb,string,red,green,blue
    0,0.000,0,eaves,200,100,0
    0,0.000,1,eaves,0,0,100
    0,0.000,2,eaves,0,100,0
    0,0.000,3,eaves,0,0,100
    0,0.000,4,eaves,0,100,0
    0,0.000,5,main,0,0,0
    0,0.000,6,rail,10,10,110
    0,0.000,7,rail,10,110,10
    0,0.000,8,rail,10,10,110
    0,0.000,9,main,0,0,0
    1,1.000,0,eaves,0,100,0
    1,1.000,1,eaves,0,0,100
    1,1.000,2,eaves,0,100,0
    1,1.000,3,eaves,0,0,100
    1,1.000,4,eaves,50,100,0
    1,1.000,5,main,0,0,0
    1,1.000,6,rail,60,10,110
    1,1.000,7,rail,210,110,10
    1,1.000,8,rail,10,10,110
    1,1.000,9,main,0,0,0

    """
}

// The hung bulbs ask for 2.48 W, so it's the spare ones that put the supply over its limit.
test "spare bulbs are reported, and their idle power counts" with scenarios {
  show = """
    show length=1 fps=1 ease=1
    supply plug watts=2.5
    {steps}
    strand main along=eaves,rail supply=plug set=20 pitch=0.5 watts=0.3 idle=0.01
    glow snow color=white
    """
  expect output_for("power", show) == """
    20 bulbs, 1 frame at 1 fps

    Supply plug, limit 2.5 W
      main has 20 bulbs (1 set) on a route of 4.00 m: 8 hung, 12 spare, 0 missing.
        eaves has 5 bulbs on 2.00 m of wire, and its lowest is 2.00 m up. The first is bulb 0.
        rail has 3 bulbs on 1.00 m of wire, and its lowest is 1.00 m up. The first is bulb 6.
      The show asks for up to 2.6 W, at 0.00 s, and is over the limit on 1 frame.
      After dimming it draws up to 2.497 W.
      snow dims to 96%.

    """
}

test "the report says how many sets go along the eaves and round the oak" with scenarios {
  show = """
    show length=2 fps=10 ease=1
    supply plug watts=60
    hook left at=0,2.5,0
    hook right at=4,2.5,0
    trunk oak at=5.5,0,1 radius=0.25 height=2.2
    string eaves hooks=left,right sag=0.5
    spiral wrap trunk=oak turns=6 from=2.2 to=0.3
    strand main along=eaves,wrap supply=plug set=50 pitch=0.1 lead=0.3 watts=0.3 idle=0.005
    glow snow color=white
    """
  expect output_for("power", show) == """
    200 bulbs, 20 frames at 10 fps

    Supply plug, limit 60 W
      main has 200 bulbs (4 sets) on a route of 15.75 m: 135 hung, 65 spare, 0 missing.
        eaves has 39 bulbs on 4.16 m of wire, and its lowest is 2.00 m up. The first is bulb 0.
        wrap has 96 bulbs on 9.61 m of wire, and its lowest is 0.31 m up. The first is bulb 59.
      The show draws up to 41.5 W, at 0.00 s, so nothing is dimmed.

    """
}

test "a short strand is reported with its missing bulbs and its bare stretch" with scenarios {
  show = """
    show length=1 fps=1 ease=1
    supply plug watts=10
    {steps}
    strand main along=eaves,rail supply=plug bulbs=4 pitch=0.5 watts=0.3
    glow snow color=white on=eaves
    sweep wave on=rail
    """
  expect output_for("power", show) == """
    4 bulbs, 1 frame at 1 fps

    Supply plug, limit 10 W
      main has 4 bulbs on a route of 4.00 m: 4 hung, 0 spare, 5 missing.
        eaves has 4 bulbs on 2.00 m of wire, and its lowest is 2.00 m up. The first is bulb 0.
        rail has no bulbs on 1.00 m of wire.
      The show draws up to 1.2 W, at 0.00 s, so nothing is dimmed.

    """
}

test "a strand is reported under its own supply, with the tables' numbers" with scenarios {
  show = """
    show length=1 fps=1
    supply plug watts=1
    supply yard watts=1
    {steps}
    string door hooks=a,b supply=yard bulbs=1000 watts=1
    strand main along=rail,eaves supply=plug bulbs=1 pitch=0.001 watts=1
    string post hooks=b,c supply=plug bulbs=1 watts=1
    """
  expect output_for("power", show).contains("""
    Supply plug, limit 1 W
      main has 1 bulb on a route of 6.16 m: 1 hung, 0 spare, 6,162 missing.
        rail has 1 bulb on 1.00 m of wire, and its lowest is 1.00 m up. The first is bulb 1000.
        eaves has no bulbs on 2.00 m of wire.
      post has 1 bulb on 1.00 m of wire, and its lowest is 1.50 m up.

    """)
}

test "a strand's mistakes exit with 1" with scenarios {
  strand = "strand main along=eaves,rail supply=plug bulbs=11 pitch=0.5 watts=0.3"
  (more, message) = each(
    (" idle=0.01", "line 1: this supply's bulbs draw 0.11 W even when they're dark"),
    (
      "\nstrand extra along=rail supply=plug bulbs=3 pitch=0.5 watts=0.3",
      "line 9: 'rail' is used twice. It's already in the strand on line 8",
    ),
  )
  expect result_for("power", "supply plug watts=0.1\n{steps}\n{strand}{more}")
    == CommandResult { exit_code: 1, stderr: "lights: {message}\n" }
}

fn floored_candle(watts: Str) -> Text {
  """
    show length=1 fps=1 ease=1
    supply plug watts={watts}
    {one_bulb}
    glow candle color=#c80000 floor=40
    glow finale color=#0000c8 priority=1
    """
}

test "the lowest priority stops at its floor, and then the next gives way" with scenarios {
  expect output_for("power", floored_candle("0.24")) == """
    1 bulb, 1 frame at 1 fps

    Supply plug, limit 0.24 W
      eaves has 1 bulb on 4.00 m of wire, and its lowest is 2.00 m up.
      The show asks for up to 0.4 W, at 0.00 s, and is over the limit on 1 frame.
      After dimming it draws up to 0.24 W.
      candle dims to 40%.
      finale dims to 80%.

    """
}

test "an effect with a floor still gives way only as far as it has to" with scenarios {
  (watts, color) = each(("0.32", "120,0,200"), ("0.28", "80,0,200"), ("0.08", "80,0,0"))
  expect output_for("table", floored_candle(watts))
    == "frame,seconds,bulb,string,red,green,blue\n0,0.000,0,eaves,{color}\n"
}

test "a ramp down to a floor keeps its speed" with scenarios {
  lines = """
    supply plug watts=0.24
    glow candle color=#c80000 floor=40
    glow finale color=#0000c8 priority=1 start=3 end=4
    """
  colors = "200,0,0 180,0,0 130,0,0 80,0,160 130,0,0 180,0,0 200,0,0 200,0,0"
  expect_table(lines, [("eaves", colors)])
}

test "an effect with a floor of 100 isn't dimmed" with scenarios {
  show = """
    show length=1 fps=1 ease=1
    supply plug watts=0.3
    {one_bulb}
    glow steps color=#c80000 floor=100
    glow candle color=#00c800 priority=1
    glow finale color=#0000c8 priority=2 floor=25
    """
  expect output_for("power", show) == """
    1 bulb, 1 frame at 1 fps

    Supply plug, limit 0.3 W
      eaves has 1 bulb on 4.00 m of wire, and its lowest is 2.00 m up.
      The show asks for up to 0.6 W, at 0.00 s, and is over the limit on 1 frame.
      After dimming it draws up to 0.3 W.
      steps isn't dimmed.
      candle dims to 0%.
      finale dims to 50%.

    """
}

test "a floor is a share of the light after brightness and fade, and adds none" with scenarios {
  show = """
    show length=6 fps=1 ease=1
    supply plug watts=0.21
    {one_bulb}
    glow candle color=#c80000 floor=50 brightness=50 fade=2 end=5
    glow finale color=#0000c8 priority=1
    """
  expect output_for("table", show) == """
    frame,seconds,bulb,string,red,green,blue
    0,0.000,0,eaves,0,0,200
    1,1.000,0,eaves,25,0,185
    2,2.000,0,eaves,50,0,160
    3,3.000,0,eaves,50,0,160
    4,4.000,0,eaves,25,0,185
    5,5.000,0,eaves,0,0,200

    """
}

test "equal priorities share their highest floor, on every supply and throughout" with scenarios {
  show = """
    show length=2 fps=1 ease=1
    supply plug watts=0.2
    supply yard watts=0.2
    {one_bulb}
    string rail hooks=right,left supply=yard bulbs=1 watts=0.765
    glow candle color=#c80000 on=eaves floor=30 end=1
    glow ember color=#00c800 on=rail floor=10
    glow finale color=#0000c8 priority=1 start=1
    """
  expect output_for("table", show) == """
    frame,seconds,bulb,string,red,green,blue
    0,0.000,0,eaves,200,0,0
    0,0.000,1,rail,0,200,0
    1,1.000,0,eaves,0,0,200
    1,1.000,1,rail,0,60,140

    """
}

test "a floor that's too high or not whole exits with 1" with scenarios {
  show = floored_candle("1").replace("floor=40", each("floor=101", "floor=12.5"))
  stderr = "lights: line 6: floor must be a whole number from 0 to 100\n"
  expect result_for("power", show) == CommandResult { exit_code: 1, stderr }
}

// At their floors, and with its idle power, the bulb draws 90, 140, 190 and 90 mW.
fn rising_floors(watts: Str) -> Text {
  """
    show length=2 fps=2
    supply yard watts=0
    supply plug watts={watts}
    {one_bulb} idle=0.01
    glow candle color=#c80000 floor=40
    glow ember color=#00c800 floor=25 priority=1 start=0.5 end=1.5
    glow flash color=#0000c8 floor=25 priority=2 start=1 end=1.5
    """
}

test "floors that don't fit a supply are refused, with what they need" with scenarios {
  show = rising_floors(each("0.1", "0.189"))
  command = "{each("svg", "table", "power")} -{each("", " -o saved")}"
  stderr = "lights: line 3: the bulbs on plug draw 0.19 W at 1.00 s, even with every effect down "
    + "to its floor. Lower a floor, or use a larger supply\n"
  with_files([("saved", "before")], () => {
    expect run_command(command, input: show) == CommandResult { exit_code: 1, stderr }
    expect read_file("saved") == "before"
  })
}

test "floors that exactly fit are played" with scenarios {
  expect output_for("table", rising_floors("0.19")).contains("\n2,1.000,0,eaves,80,50,50\n")
}

test "bulbs are listed even if the floors don't fit" with scenarios {
  expect output_for("bulbs", rising_floors("0.1"))
    == "bulb,string,supply,along,x,y,z\n0,eaves,plug,2.000,2.000,2.000,0.000\n"
}

fn timed_candle(timing: Str) -> Text {
  """
    show {timing} ease=0
    supply plug watts=1
    {one_bulb}
    glow candle color=white
    """
}

test "a show with more than a million frames isn't played" with scenarios {
  stderr = "lights: line 1: a show can have at most 1,000,000 frames, but this has 1,000,001. "
    + "Lower its length or fps\n"
  expect result_for(each("svg", "table", "power"), timed_candle("length=1000.001 fps=1000"))
    == CommandResult { exit_code: 1, stderr }
}

// All but five of the bulbs are spare.
fn long_strand(bulbs: Int) -> Text {
  """
    supply plug watts=100
    show length=1000 fps=1000
    hook a at=0,2,0
    hook b at=4,2,0
    string eaves hooks=a,b
    strand main along=eaves supply=plug bulbs={bulbs} pitch=1 watts=0.3
    """
}

test "a show with too many bulbs for its frames isn't played" with scenarios {
  stderr = "lights: line 2: a show's frames times its bulbs can be at most 500,000,000. With "
    + "1,000,000 frames, that's 500 bulbs, spare ones included. Lower its length or fps, or use "
    + "fewer bulbs\n"
  expect result_for(each("svg", "table", "power"), long_strand(501))
    == CommandResult { exit_code: 1, stderr }
}

test "a show that's right at both limits is accepted" {
  show = reader.read_show(long_strand(500))
  expect show.timing.frames == 1_000_000 and show.bulbs.size == 500
}

test "bulbs are listed even if the show is too large to play" with scenarios {
  expect output_for("bulbs", long_strand(501)).lines().size == 1 + 501
  expect output_for("bulbs", timed_candle("length=1000000 fps=1000"))
    == "bulb,string,supply,along,x,y,z\n0,eaves,plug,2.000,2.000,2.000,0.000\n"
}

// This has two frames, so it ends at 2 s. The finale is on line 7.
fn with_finale(times: Str) -> Text {
  "{timed_candle("length=1.9 fps=1").replace("white", "#102030 start=1 end=5")}\nglow finale {times}"
}

test "an effect that starts as the show ends is a mistake" with scenarios {
  stderr = "lights: line 7: an effect has to start before the show ends, at 2 s\n"
  expect result_for(each("svg", "table", "power", "bulbs"), with_finale("start=2 end=5"))
    == CommandResult { exit_code: 1, stderr }
}

test "an effect may end after the show, or fall between frames" with scenarios {
  expect output_for("table", with_finale("start=1.95 end=5"))
    == "frame,seconds,bulb,string,red,green,blue\n0,0.000,0,eaves,0,0,0\n1,1.000,0,eaves,16,32,48\n"
}
