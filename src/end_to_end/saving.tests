// What `-o` refuses to overwrite, and what it replaces.
import sim
import server/scenarios { CommandResult, read_file, read_file_bytes, run_command, write_file }
import ../main { with_files }
import ./shows { porch, positions, with_porch }

test "a show on standard input isn't overwritten by its own output" with scenarios {
  with_porch(() => {
    expect run_command("bulbs - -o porch", input: porch)
      == CommandResult { exit_code: 2, stderr: "lights: --out would overwrite the show\n" }
    expect read_file("porch") == porch
  })
}

test "the file that's being read isn't overwritten, however it begins" with scenarios {
  text = "shwo length=1\n{porch}"
  with_files([("typo", text)], () => {
    expect run_command("bulbs {each("typo", "-")} -o typo", input: text)
      == CommandResult { exit_code: 2, stderr: "lights: --out would overwrite the show\n" }
    expect read_file("typo") == text
  })
}

const overwrites_a_show = "lights: --out would overwrite a show\n"

test "a show that's changed on its way through a pipe isn't overwritten" with scenarios {
  with_porch(() => {
    expect run_command("power - -o porch", input: porch.replace("1.065", "2"))
      == CommandResult { exit_code: 2, stderr: overwrites_a_show }
    expect read_file("porch") == porch
  })
}

test "another show isn't overwritten, even if it isn't finished" with scenarios {
  draft = "\u{feff}# Next year, not finished.\n\n  hook a at=0,2,0\nstring eaves hooks=a,b bulbs=\n"
  with_porch(() => {
    write_file("draft.txt", draft)
    expect run_command("svg porch -o draft.txt")
      == CommandResult { exit_code: 2, stderr: overwrites_a_show }
    expect read_file("draft.txt") == draft
  })
}

test "a copy of the show isn't overwritten" with scenarios {
  with_porch(() => {
    write_file("spare", porch)
    expect run_command("bulbs porch -o spare")
      == CommandResult { exit_code: 2, stderr: overwrites_a_show }
    expect read_file("spare") == porch
  })
}

test "earlier output is replaced, and so is a file with no words" with scenarios {
  command = each("svg", "table", "power", "bulbs")
  with_porch(() => {
    for before in [run_command("{command} porch").stdout, "", "\u{feff}\n# show"] {
      write_file("out", before)
      expect run_command("bulbs porch -o out") == CommandResult {}
      expect read_file("out") == positions
    }
  })
}

// What can come before a file's first word. U+4E0A has a line feed's byte in UTF-16.
table Filler   | text: Str           | times: Size {
  mark         | "\u{feff}"          | 1
  spaces       | " \t\u{c}"          | 1
  blank_line   | "\r\n"              | 1
  blank_page   | "\n"                | 5000
  comment      | "# café \u{4e0a}\n" | 1
  hidden_line  | "#show length=1\n"  | 1
  long_comment | "#"                 | 5000
}

table FirstWord | text: Str    | is_kind: Bool {
  show          | "show"       | true
  supply        | "supply"     | true
  hook          | "hook"       | true
  trunk         | "trunk"      | true
  string        | "string"     | true
  spiral        | "spiral"     | true
  strand        | "strand"     | true
  box           | "box"        | true
  panel         | "panel"      | true
  glow          | "glow"       | true
  chase         | "chase"      | true
  twinkle       | "twinkle"    | true
  sweep         | "sweep"      | true
  shorter       | "sho"        | false
  longer        | "twinkles"   | false
  capital       | "Show"       | false
  with_hash     | "show#1"     | false
  heading       | "hook,x,y"   | false
  foreign       | "\u{173}how" | false
  second        | "a\nshow"    | false
}

type Saved = utf8 | latin1_comment | utf16_le | utf16_be

fn saved_as(text: Str, saved: Saved) -> List<u8> {
  units = "\u{feff}{text}".to_utf16()
  match saved {
    :utf8 => text.bytes
    :latin1_comment => concat(["# caf", [0xe9], "\n", text])
    :utf16_le => units.flat_map(unit => unit.le_bytes())
    :utf16_be => units.flat_map(unit => unit.be_bytes())
  }
}

test "a file is kept if it begins as a show does, and is otherwise replaced" (
  fillers: [Filler?; 4],
  word: FirstWord,
  rest: Text?,
  saved: Saved,
  is_piped: Bool,
) with scenarios {
  var text = ""
  for filler in fillers.filter_map(each => each) {
    text += filler.text.repeat(filler.times) + if filler is :long_comment { "\n" } else { "" }
  }

  text += word.text
  if rest is some(more) { text += "{sim.one_of([" ", "\t", "\n", "\r\n"])}{more}" }
  before = saved_as(text, saved)
  command =
    "{sim.one_of(["svg", "table", "power", "bulbs"])} {if is_piped { "-" } else { "porch" }}"
  with_porch(() => {
    write_file("out", before)
    result = run_command("{command} -o out", input: porch)
    if word.is_kind {
      expect result == CommandResult { exit_code: 2, stderr: overwrites_a_show }
      expect read_file_bytes("out") == before
    } else {
      expect result == CommandResult {}
      expect read_file("out") == run_command(command, input: porch).stdout
    }
  })
}

test "a show with a mistake in its first word is kept, however its path is spelled" with scenarios {
  show = """
    shwo length=1
    supply plug watts=10
    hook a at=0,2,0
    hook b at=4,2,0
    string eaves hooks=a,b supply=plug bulbs=1 watts=0.765

    """
  with_files([("porch.show", show)], () => {
    expect run_command("bulbs porch.show -o ./porch.show")
      == CommandResult { exit_code: 2, stderr: "lights: --out would overwrite the show\n" }
    expect read_file("porch.show") == show
  })
}

test "a show is read before -o is checked, and only decoded afterward" with scenarios {
  with_porch(() => {
    expect run_command("bulbs x -o porch")
      == CommandResult { exit_code: 2, stderr: "lights: \"x\": no such file or folder\n" }
    expect run_command("bulbs - -o porch", input: [0xff])
      == CommandResult { exit_code: 2, stderr: overwrites_a_show }
  })
}
