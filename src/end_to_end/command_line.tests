// Where the show comes from, where the output goes, and the exit codes.
import server/scenarios { CommandResult, read_file, run_command, start_command, write_file }
import ../main { result_for }
import ./shows { porch, positions, with_porch }

test "bulbs are listed from a file or standard input, and printed or saved" with scenarios {
  with_porch(() => {
    expect run_command("bulbs porch") == CommandResult { stdout: positions }
    expect run_command("bulbs -", input: porch) == CommandResult { stdout: positions }
    expect run_command("bulbs porch -o saved") == CommandResult {}
    expect read_file("saved") == positions
  })
}

test "each failure has its exit code, and leaves files alone" with scenarios {
  with_porch(() => {
    write_file("saved", "before")
    expect run_command("bulbs - -o saved", input: "\nhook a")
      == CommandResult { exit_code: 1, stderr: "lights: line 2: hook needs at=\n" }
    expect run_command("bulbs x -o saved")
      == CommandResult { exit_code: 2, stderr: "lights: \"x\": no such file or folder\n" }
    expect run_command("bulbs porch -o ./porch")
      == CommandResult { exit_code: 2, stderr: "lights: --out would overwrite the show\n" }
    expect run_command("bulbs porch -o missing/saved").exit_code == 3
    expect read_file("saved") == "before" and read_file("porch") == porch
  })
}

test "a reader that goes away ends the tool with 141" with scenarios {
  with_porch(() => {
    process = start_command("bulbs porch")
    process.close_output()
    expect process.wait_for_exit(1m) == 141
  })
}

const readme: [u8] = embed "../../README.md"
const first_show: [u8] = embed "../../examples/eaves.show"

fn as_block(text: Str) -> Text { "\n\n{text.lines().map(line => "    {line}\n").join("")}\n" }

test "README.md has its first show, and the table that it prints" with scenarios {
  show = first_show.utf8_lossy()
  result = result_for("table", show)
  expect result.exit_code == 0
  expect readme.contains(as_block(show)) and readme.contains(as_block(result.stdout))
}
