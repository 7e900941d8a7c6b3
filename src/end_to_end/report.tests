// What `power` says.
import server/scenarios { CommandResult, run_command }
import ../main { output_for, result_for }
import ./shows { porch, two_supplies, with_porch }

test "the power report says what's over, and what gives way" with scenarios {
  expected = """
    3 bulbs, 3 frames at 2 fps

    Supply plug, limit 1.065 W
      eaves has 3 bulbs on 4.16 m of wire, and its lowest is 1.50 m up.
      The show asks for up to 1.365 W, at 0.50 s, and is over the limit on 1 frame.
      After dimming it draws up to 1.065 W.
      base dims to 50%.
      flash isn't dimmed.

    """
  with_porch(() => {
    expect run_command("power porch") == CommandResult { stdout: expected }
    expect run_command("power -", input: porch.replace("1.065", "1.365")).stdout
      .ends_with("  The show draws up to 1.365 W, at 0.50 s, so nothing is dimmed.\n")
  })
}

test "each supply is reported by itself, and each effect only while it plays" with scenarios {
  expected = """
    7 bulbs, 2 frames at 1 fps

    Supply plug, limit 1 W
      eaves has 2 bulbs on 5.00 m of wire, and its lowest is 2.00 m up.
      The show draws up to 0.4 W, at 1.00 s, so nothing is dimmed.

    Supply yard, limit 0.5 W
      wrap has 5 bulbs on 3.72 m of wire, and its lowest is 1.25 m up.
      The show asks for up to 1 W, at 1.00 s, and is over the limit on 1 frame.
      After dimming it draws up to 0.5 W.
      early isn't dimmed.
      late dims to 50%.

    """
  expect output_for("power", two_supplies) == expected
}

// The wave has left the porch for the tree before the flash puts the candle out.
test "an effect isn't reported as dimmed while its light is elsewhere" with scenarios {
  show = """
    show length=4 fps=1 ease=0
    supply plug watts=0.75
    supply yard watts=9
    hook left at=0,2,0
    hook right at=2,2,0
    trunk oak at=3,0,0 radius=0.1 height=2
    string eaves hooks=left,right supply=plug bulbs=1 watts=0.765
    spiral wrap trunk=oak turns=2 supply=yard bulbs=1 watts=0.765
    sweep wave color=blue period=4 width=2
    glow candle color=#100000 on=eaves
    glow flash color=white on=eaves start=3 priority=1
    """
  expect output_for("table", show).contains("\n1,1.000,0,eaves,36,70,255\n")
  expect output_for("power", show).contains("  wave isn't dimmed.\n  candle dims to 0%.\n")
}

// The file has a byte order mark and CR LF. The flash's priority is in a comment, so both dim
// alike.
test "a show with no show line, a buried bulb and an unused supply is reported" with scenarios {
  show = """
    \u{feff}# No show line.
    supply plug watts=0.3
    supply yard watts=5
    hook a at=0,2,0
    hook b at=4,2,0
    string eaves hooks=a,b supply=plug bulbs=1 watts=0.765 sag=2.5
    glow candle color=#c80000
    glow flash color=#0000c8 start=5 end=6 #00ff00 priority=3

    """.replace("\n", "\r\n")
  stdout = """
    1 bulb, 200 frames at 20 fps

    Supply plug, limit 0.3 W
      eaves has 1 bulb on 6.80 m of wire, and its lowest is 0.50 m below the ground.
      The show asks for up to 0.4 W, at 5.00 s, and is over the limit on 20 frames.
      After dimming it draws up to 0.3 W.
      candle dims to 75%.
      flash dims to 75%.

    Supply yard, limit 5 W
      The show draws up to 0 W, at 0.00 s, so nothing is dimmed.

    """
  expect result_for("power", show) == CommandResult { stdout }
}
