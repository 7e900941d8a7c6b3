// How floors limit dimming, and what happens when they don't fit.
import server/scenarios { CommandResult, read_file, run_command }
import ../main { output_for, result_for, with_files }
import ./shows { expect_table, one_bulb }

fn floored_candle(watts: Str) -> Text {
  """
    show length=1 fps=1 ease=1
    supply plug watts={watts}
    {one_bulb}
    glow candle color=#c80000 floor=40
    glow finale color=#0000c8 priority=1
    """
}

test "the lowest priority stops at its floor, and then the next gives way" with scenarios {
  expect output_for("power", floored_candle("0.24")) == """
    1 bulb, 1 frame at 1 fps

    Supply plug, limit 0.24 W
      eaves has 1 bulb on 4.00 m of wire, and its lowest is 2.00 m up.
      The show asks for up to 0.4 W, at 0.00 s, and is over the limit on 1 frame.
      After dimming it draws up to 0.24 W.
      candle dims to 40%.
      finale dims to 80%.

    """
}

test "an effect with a floor still gives way only as far as it has to" with scenarios {
  (watts, color) = each(("0.32", "120,0,200"), ("0.28", "80,0,200"), ("0.08", "80,0,0"))
  expect output_for("table", floored_candle(watts))
    == "frame,seconds,bulb,string,red,green,blue\n0,0.000,0,eaves,{color}\n"
}

test "a ramp down to a floor keeps its speed" with scenarios {
  lines = """
    supply plug watts=0.24
    glow candle color=#c80000 floor=40
    glow finale color=#0000c8 priority=1 start=3 end=4
    """
  colors = "200,0,0 180,0,0 130,0,0 80,0,160 130,0,0 180,0,0 200,0,0 200,0,0"
  expect_table(lines, [("eaves", colors)])
}

test "an effect with a floor of 100 isn't dimmed" with scenarios {
  show = """
    show length=1 fps=1 ease=1
    supply plug watts=0.3
    {one_bulb}
    glow steps color=#c80000 floor=100
    glow candle color=#00c800 priority=1
    glow finale color=#0000c8 priority=2 floor=25
    """
  expect output_for("power", show) == """
    1 bulb, 1 frame at 1 fps

    Supply plug, limit 0.3 W
      eaves has 1 bulb on 4.00 m of wire, and its lowest is 2.00 m up.
      The show asks for up to 0.6 W, at 0.00 s, and is over the limit on 1 frame.
      After dimming it draws up to 0.3 W.
      steps isn't dimmed.
      candle dims to 0%.
      finale dims to 50%.

    """
}

test "a floor is a share of the light after brightness and fade, and adds none" with scenarios {
  show = """
    show length=6 fps=1 ease=1
    supply plug watts=0.21
    {one_bulb}
    glow candle color=#c80000 floor=50 brightness=50 fade=2 end=5
    glow finale color=#0000c8 priority=1
    """
  expect output_for("table", show) == """
    frame,seconds,bulb,string,red,green,blue
    0,0.000,0,eaves,0,0,200
    1,1.000,0,eaves,25,0,185
    2,2.000,0,eaves,50,0,160
    3,3.000,0,eaves,50,0,160
    4,4.000,0,eaves,25,0,185
    5,5.000,0,eaves,0,0,200

    """
}

test "equal priorities share their highest floor, on every supply and throughout" with scenarios {
  show = """
    show length=2 fps=1 ease=1
    supply plug watts=0.2
    supply yard watts=0.2
    {one_bulb}
    string rail hooks=right,left supply=yard bulbs=1 watts=0.765
    glow candle color=#c80000 on=eaves floor=30 end=1
    glow ember color=#00c800 on=rail floor=10
    glow finale color=#0000c8 priority=1 start=1
    """
  expect output_for("table", show) == """
    frame,seconds,bulb,string,red,green,blue
    0,0.000,0,eaves,200,0,0
    0,0.000,1,rail,0,200,0
    1,1.000,0,eaves,0,0,200
    1,1.000,1,rail,0,60,140

    """
}

test "a floor that's too high or not whole exits with 1" with scenarios {
  show = floored_candle("1").replace("floor=40", each("floor=101", "floor=12.5"))
  stderr = "lights: line 6: floor must be a whole number from 0 to 100\n"
  expect result_for("power", show) == CommandResult { exit_code: 1, stderr }
}

// At their floors, and with its idle power, the bulb draws 90, 140, 190 and 90 mW.
fn rising_floors(watts: Str) -> Text {
  """
    show length=2 fps=2
    supply yard watts=0
    supply plug watts={watts}
    {one_bulb} idle=0.01
    glow candle color=#c80000 floor=40
    glow ember color=#00c800 floor=25 priority=1 start=0.5 end=1.5
    glow flash color=#0000c8 floor=25 priority=2 start=1 end=1.5
    """
}

test "floors that don't fit a supply are refused, with what they need" with scenarios {
  show = rising_floors(each("0.1", "0.189"))
  command = "{each("svg", "table", "power")} -{each("", " -o saved")}"
  stderr = "lights: line 3: the bulbs on plug draw 0.19 W at 1.00 s, even with every effect down "
    + "to its floor. Lower a floor, or use a larger supply\n"
  with_files([("saved", "before")], () => {
    expect run_command(command, input: show) == CommandResult { exit_code: 1, stderr }
    expect read_file("saved") == "before"
  })
}

test "floors that exactly fit are played" with scenarios {
  expect output_for("table", rising_floors("0.19")).contains("\n2,1.000,0,eaves,80,50,50\n")
}

test "bulbs are listed even if the floors don't fit" with scenarios {
  expect output_for("bulbs", rising_floors("0.1"))
    == "bulb,string,supply,along,x,y,z\n0,eaves,plug,2.000,2.000,2.000,0.000\n"
}

test "floors that don't fit are reported for their worst frame, and not their first"
    with scenarios {
  show = """
    show length=2 fps=2 ease=0
    supply plug watts=0.1
    hook a at=0,2,0
    hook b at=4,2,0
    string eaves hooks=a,b supply=plug bulbs=1 watts=0.765 idle=0.01
    glow candle color=#c80000 floor=40
    glow ember color=#00c800 floor=25 priority=1 start=0.5 end=1.5
    glow flash color=#0000c8 floor=50 priority=2 start=1 end=1.5
    """
  stderr = "lights: line 2: the bulbs on plug draw 0.24 W at 1.00 s, even with every effect down "
    + "to its floor. Lower a floor, or use a larger supply\n"
  expect result_for("table", show) == CommandResult { exit_code: 1, stderr }
}
