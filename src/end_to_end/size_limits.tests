// The shows that are too large to play.
import server/scenarios { CommandResult }
import ../main { output_for, result_for }
import ../reader
import ./shows { timed_candle }

test "a show with more than a million frames isn't played" with scenarios {
  stderr = "lights: line 1: a show can have at most 1,000,000 frames, but this has 1,000,001. "
    + "Lower its length or fps\n"
  expect result_for(each("svg", "table", "power"), timed_candle("length=1000.001 fps=1000"))
    == CommandResult { exit_code: 1, stderr }
}

// All but five of the bulbs are spare.
fn long_strand(bulbs: Int) -> Text {
  """
    supply plug watts=100
    show length=1000 fps=1000
    hook a at=0,2,0
    hook b at=4,2,0
    string eaves hooks=a,b
    strand main along=eaves supply=plug bulbs={bulbs} pitch=1 watts=0.3
    """
}

test "a show with too many bulbs for its frames isn't played" with scenarios {
  stderr = "lights: line 2: a show's frames times its bulbs can be at most 500,000,000. With "
    + "1,000,000 frames, that's 500 bulbs, spare ones included. Lower its length or fps, or use "
    + "fewer bulbs\n"
  expect result_for(each("svg", "table", "power"), long_strand(501))
    == CommandResult { exit_code: 1, stderr }
}

test "a show that's right at both limits is accepted" {
  show = reader.read_show(long_strand(500))
  expect show.timing.frames == 1_000_000 and show.bulbs.size == 500
}

test "bulbs are listed even if the show is too large to play" with scenarios {
  expect output_for("bulbs", long_strand(501)).lines().size == 1 + 501
  expect output_for("bulbs", timed_candle("length=1000000 fps=1000"))
    == "bulb,string,supply,along,x,y,z\n0,eaves,plug,2.000,2.000,2.000,0.000\n"
}
