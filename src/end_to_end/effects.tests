// When an effect plays, and the colors that it gives.
import server/scenarios { CommandResult }
import ../main { output_for, result_for }
import ./shows { timed_candle }

// This has two frames, so it ends at 2 s. The finale is on line 7.
fn with_finale(times: Str) -> Text {
  "{timed_candle("length=1.9 fps=1").replace("white", "#102030 start=1 end=5")}\nglow finale {times}"
}

test "an effect that starts as the show ends is a mistake" with scenarios {
  stderr = "lights: line 7: an effect has to start before the show ends, at 2 s\n"
  expect result_for(each("svg", "table", "power", "bulbs"), with_finale("start=2 end=5"))
    == CommandResult { exit_code: 1, stderr }
}

test "an effect may end after the show, or fall between frames" with scenarios {
  expect output_for("table", with_finale("start=1.95 end=5"))
    == "frame,seconds,bulb,string,red,green,blue\n0,0.000,0,eaves,0,0,0\n1,1.000,0,eaves,16,32,48\n"
}
