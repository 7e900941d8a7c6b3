// These tests run the real main on a simulated machine.
import server/scenarios { CommandResult, read_file, run_command, start_command, write_file }

const porch = """
  supply plug watts=1.065
  hook left at=0,2,0
  hook right at=4,2,0
  string eaves hooks=left,right sag=0.5 supply=plug bulbs=3 watts=0.765
  show length=1.5 fps=2 ease=0
  glow base color=#0000c8,#00c800
  glow flash color=#ff0000 start=0.5 end=1 priority=1
  """

fn with_porch(scene: fn()) {
  scenarios.run(main, autostart: false, files: [("porch", porch)], scene)
}

const positions = """
  bulb,string,supply,along,x,y,z
  0,eaves,plug,0.000,0.000,2.000,0.000
  1,eaves,plug,2.081,2.000,1.500,0.000
  2,eaves,plug,4.162,4.000,2.000,0.000

  """

test "bulbs are listed from a file or standard input, and printed or saved" with scenarios {
  with_porch(() => {
    expect run_command("bulbs porch") == CommandResult { stdout: positions }
    expect run_command("bulbs -", input: porch) == CommandResult { stdout: positions }
    expect run_command("bulbs porch -o saved") == CommandResult {}
    expect read_file("saved") == positions
  })
}

test "the table has each bulb's color in each frame" with scenarios {
  expected = """
    frame,seconds,bulb,string,red,green,blue
    0,0.000,0,eaves,0,0,200
    0,0.000,1,eaves,0,200,0
    0,0.000,2,eaves,0,0,200
    1,0.500,0,eaves,255,0,100
    1,0.500,1,eaves,255,100,0
    1,0.500,2,eaves,255,0,100
    2,1.000,0,eaves,0,0,200
    2,1.000,1,eaves,0,200,0
    2,1.000,2,eaves,0,0,200

    """
  with_porch(() => {
    expect run_command("table porch") == CommandResult { stdout: expected }
  })
}

test "the picture steps each bulb through the table's colors" with scenarios {
  with_porch(() => {
    circles = run_command("svg porch").stdout
      .lines()
      .filter(line => line.starts_with("<circle"))
      .map(line => Text(line))
    expect circles.size == 3
    expect circles[0].contains(`dur="1.5s" values="#0000c8;#ff0064;#0000c8"`)
    expect circles[1].contains(`dur="1.5s" values="#00c800;#ff6400;#00c800"`)
    expect circles[1].contains(`fill="#ff6400"`)  // A still viewer gets the brightest frame.
  })
}

test "the power report says what's over, and what gives way" with scenarios {
  expected = """
    3 bulbs, 3 frames at 2 fps

    Supply plug, limit 1.065 W
      eaves has 3 bulbs on 4.16 m of wire, and its lowest is 1.50 m up.
      The show asks for up to 1.365 W, at 0.50 s, and is over the limit on 1 frame.
      After dimming it draws up to 1.065 W.
      base dims to 50%.
      flash isn't dimmed.

    """
  with_porch(() => {
    expect run_command("power porch") == CommandResult { stdout: expected }
    expect run_command("power -", input: porch.replace("1.065", "1.365")).stdout
      .ends_with("  The show draws up to 1.365 W, at 0.50 s, so nothing is dimmed.\n")
  })
}

test "each failure has its exit code, and leaves files alone" with scenarios {
  with_porch(() => {
    write_file("saved", "before")
    expect run_command("bulbs - -o saved", input: "\nhook a")
      == CommandResult { exit_code: 1, stderr: "lights: line 2: hook needs at=\n" }
    expect run_command("bulbs x -o saved")
      == CommandResult { exit_code: 2, stderr: "lights: \"x\": no such file or folder\n" }
    expect run_command("bulbs porch -o ./porch")
      == CommandResult { exit_code: 2, stderr: "lights: --out would overwrite the show\n" }
    expect run_command("bulbs porch -o missing/saved").exit_code == 3
    expect read_file("saved") == "before" and read_file("porch") == porch
  })
}

test "a reader that goes away ends the tool with 141" with scenarios {
  with_porch(() => {
    process = start_command("bulbs porch")
    process.close_output()
    expect process.wait_for_exit(1m) == 141
  })
}
