// Small shows, and pieces of them, that several of these files use.
import server/scenarios { CommandResult, run_command }
import ../main { with_files }

pub const porch = """
  supply plug watts=1.065
  hook left at=0,2,0
  hook right at=4,2,0
  string eaves hooks=left,right sag=0.5 supply=plug bulbs=3 watts=0.765
  show length=1.5 fps=2 ease=0
  glow base color=#0000c8,#00c800
  glow flash color=#ff0000 start=0.5 end=1 priority=1
  """

pub fn with_porch(scene: fn()) { with_files([("porch", porch)], scene) }

pub const positions = """
  bulb,string,supply,along,x,y,z
  0,eaves,plug,0.000,0.000,2.000,0.000
  1,eaves,plug,2.081,2.000,1.500,0.000
  2,eaves,plug,4.162,4.000,2.000,0.000

  """

// The spiral goes clockwise from the front, and each quarter turn takes hypot(0.5, pi / 4) m of
// wire.
pub const two_supplies = """
  show length=2 fps=1 ease=2
  supply plug watts=1
  supply yard watts=0.5
  hook left at=0,2,0
  hook right at=3,2,4
  trunk oak at=6,0.25,1 radius=0.5 height=4
  string eaves hooks=right,left supply=plug bulbs=2 watts=0.765
  spiral wrap trunk=oak from=3 to=1 turns=-1 supply=yard bulbs=5 watts=0.765
  glow early color=#640000 end=1
  glow late color=#0000c8 start=1
  """

// A step of a channel costs a milliwatt.
pub const one_bulb = """
  hook left at=0,2,0
  hook right at=4,2,0
  string eaves hooks=left,right supply=plug bulbs=1 watts=0.765
  """

// Checks the table of an eight-frame show that has `one_bulb` and then these lines. `strings` has
// each one-bulb string's colors, frame by frame.
pub fn expect_table(lines: Str, strings: [(Str, Str)]) {
  show = """
    show length=8 fps=1 ease=4
    {one_bulb}
    {lines}
    """
  var expected = "frame,seconds,bulb,string,red,green,blue\n"
  for frame in 0..8 {
    for bulb, (name, colors) in strings {
      expected += "{frame},{frame}.000,{bulb},{name},{colors.words().list()[frame]}\n"
    }
  }

  with_files([("porch", show)], () => {
    expect run_command("table porch") == CommandResult { stdout: expected }
  })
}

pub fn timed_candle(timing: Str) -> Text {
  """
    show {timing} ease=0
    supply plug watts=1
    {one_bulb}
    glow candle color=white
    """
}
