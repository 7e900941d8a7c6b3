// Which priorities are eased down for an overload, and in which frames.
import server/scenarios { CommandResult, run_command }
import ../main { with_files }
import ./shows { expect_table }

const two_scenes = """
  show length=10 fps=20 ease=1
  supply plug watts=14.8
  hook left at=0,2.5,0
  hook right at=4,2.5,0
  string eaves hooks=left,right sag=0.5 supply=plug bulbs=50 watts=0.3
  glow opening color=#c80000 end=5
  glow finale color=white start=5 priority=1
  """

test "an opening isn't dimmed for a finale that it never meets" with scenarios {
  expected = """
    50 bulbs, 200 frames at 20 fps

    Supply plug, limit 14.8 W
      eaves has 50 bulbs on 4.16 m of wire, and its lowest is 2.00 m up.
      The show asks for up to 15 W, at 5.00 s, and is over the limit on 100 frames.
      After dimming it draws up to 14.765 W.
      opening isn't dimmed.
      finale dims to 98%.

    """
  with_files([("porch", two_scenes)], () => {
    expect run_command("power porch") == CommandResult { stdout: expected }
    rows = run_command("table porch").stdout
    expect rows.lines()[1..1 + 100 * 50].all(row => row.ends_with(",eaves,200,0,0"))
  })
}

const finale = "250,250,250 250,250,250 250,250,250 250,250,250"

test "a priority that's over isn't eased, even where the show loops" with scenarios {
  lines = """
    supply plug watts=0.75
    glow opening color=#c80000 end=4
    glow finale color=white start=4 priority=1
    """
  expect_table(lines, [("eaves", "200,0,0 200,0,0 200,0,0 200,0,0 {finale}")])
}

test "a priority is eased for just the overloaded frames that it lights" with scenarios {
  lines = """
    supply plug watts=0.75
    glow opening color=#c80000 end=5
    glow finale color=white start=4 priority=1
    """
  expect_table(lines, [("eaves", "200,0,0 150,0,0 100,0,0 50,0,0 {finale}")])
}

test "a higher priority eases while a lower one that's about to end stays at full" with scenarios {
  lines = """
    supply plug watts=0.3
    glow opening color=#640000 end=4
    glow background color=#0000c8 priority=1
    glow flash color=#00c800 start=4 end=5 priority=2
    """
  colors = "100,0,200 100,0,200 100,0,200 100,0,150 0,200,100 0,0,150 0,0,200 0,0,200"
  expect_table(lines, [("eaves", colors)])
}

test "a priority isn't eased for its light on another supply" with scenarios {
  lines = """
    supply plug watts=0.75
    supply yard watts=1
    string rail hooks=left,right supply=yard bulbs=1 watts=0.765
    glow opening color=#c80000 end=4 on=eaves
    glow candle color=#c80000 on=rail
    glow finale color=white start=4 priority=1 on=eaves
    """
  eaves = "200,0,0 200,0,0 200,0,0 200,0,0 {finale}"
  expect_table(lines, [("eaves", eaves), ("rail", "200,0,0 ".repeat(8))])
}

test "a priority that's playing but dark isn't eased" with scenarios {
  lines = """
    supply plug watts=0.75
    glow flash color=white start=2 end=3 priority=1
    glow encore color=#c80000 start=2 fade=1
    """
  colors = "0,0,0 0,0,0 250,250,250 200,0,0 200,0,0 200,0,0 200,0,0 200,0,0"
  expect_table(lines, [("eaves", colors)])
}

test "effects of equal priority dim together, though only one meets the overload" with scenarios {
  lines = """
    supply plug watts=0.75
    glow opening color=#c80000 end=4
    glow candle color=#0000c8
    glow finale color=white start=4 priority=1
    """
  expect_table(lines, [("eaves", "50,0,50 100,0,100 100,0,100 50,0,50 {finale}")])
}
