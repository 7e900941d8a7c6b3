// These tests run the real main on a simulated machine.
import server/scenarios { CommandResult, read_file, run_command, start_command, write_file }

const porch = """
  supply plug watts=1.5
  hook left at=0,2,0
  hook right at=4,2,0
  string eaves hooks=left,right sag=0.5 supply=plug bulbs=3 watts=0.765
  """

fn with_porch(scene: fn()) {
  scenarios.run(main, autostart: false, files: [("porch", porch)], scene)
}

const positions = """
  bulb,string,supply,along,x,y,z
  0,eaves,plug,0.000,0.000,2.000,0.000
  1,eaves,plug,2.081,2.000,1.500,0.000
  2,eaves,plug,4.162,4.000,2.000,0.000

  """

test "bulbs are listed from a file or standard input, and printed or saved" with scenarios {
  with_porch(() => {
    expect run_command("bulbs porch") == CommandResult { stdout: positions }
    expect run_command("bulbs -", input: porch) == CommandResult { stdout: positions }
    expect run_command("bulbs porch -o saved") == CommandResult {}
    expect read_file("saved") == positions
  })
}

test "each failure has its exit code, and leaves files alone" with scenarios {
  with_porch(() => {
    write_file("saved", "before")
    expect run_command("bulbs - -o saved", input: "\nhook a")
      == CommandResult { exit_code: 1, stderr: "lights: line 2: hook needs at=\n" }
    expect run_command("bulbs x -o saved")
      == CommandResult { exit_code: 2, stderr: "lights: \"x\": no such file or folder\n" }
    expect run_command("bulbs porch -o ./porch")
      == CommandResult { exit_code: 2, stderr: "lights: --out would overwrite the show\n" }
    expect run_command("bulbs porch -o missing/saved").exit_code == 3
    expect read_file("saved") == "before" and read_file("porch") == porch
  })
}

test "a reader that goes away ends the tool with 141" with scenarios {
  with_porch(() => {
    process = start_command("bulbs porch")
    process.close_output()
    expect process.wait_for_exit(1m) == 141
  })
}
