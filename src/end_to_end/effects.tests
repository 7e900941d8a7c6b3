// When an effect plays, and the colors that it gives.
import server/scenarios { CommandResult }
import ../main { output_for, result_for }
import ./shows { timed_candle }

// This has two frames, so it ends at 2 s. The finale is on line 7.
fn with_finale(times: Str) -> Text {
  "{timed_candle("length=1.9 fps=1").replace("white", "#102030 start=1 end=5")}\nglow finale {times}"
}

test "an effect that starts as the show ends is a mistake" with scenarios {
  stderr = "lights: line 7: an effect has to start before the show ends, at 2 s\n"
  expect result_for(each("svg", "table", "power", "bulbs"), with_finale("start=2 end=5"))
    == CommandResult { exit_code: 1, stderr }
}

test "an effect may end after the show, or fall between frames" with scenarios {
  expect output_for("table", with_finale("start=1.95 end=5"))
    == "frame,seconds,bulb,string,red,green,blue\n0,0.000,0,eaves,0,0,0\n1,1.000,0,eaves,16,32,48\n"
}

test "a sweep goes by place, and takes the next color on each pass" with scenarios {
  show = """
    show length=6 fps=1 ease=0
    supply plug watts=10
    hook a at=0,1,0
    hook b at=4,3,0
    string rail hooks=b,a supply=plug bulbs=3 watts=0.765
    sweep wave color=#c80000,#0000c8 toward=0,2,0 width=4 period=3
    """
  stdout = """
    frame,seconds,bulb,string,red,green,blue
    0,0.000,0,rail,0,0,0
    0,0.000,1,rail,0,0,0
    0,0.000,2,rail,0,0,0
    1,1.000,0,rail,0,0,0
    1,1.000,1,rail,100,0,0
    1,1.000,2,rail,200,0,0
    2,2.000,0,rail,200,0,0
    2,2.000,1,rail,100,0,0
    2,2.000,2,rail,0,0,0
    3,3.000,0,rail,0,0,0
    3,3.000,1,rail,0,0,0
    3,3.000,2,rail,0,0,0
    4,4.000,0,rail,0,0,0
    4,4.000,1,rail,0,0,100
    4,4.000,2,rail,0,0,200
    5,5.000,0,rail,0,0,200
    5,5.000,1,rail,0,0,100
    5,5.000,2,rail,0,0,0

    """
  expect result_for("table", show) == CommandResult { stdout }
}

test "a chase runs backward through its strings, in the order that on= gives" with scenarios {
  show = """
    show length=3 fps=1 ease=0
    supply plug watts=10
    hook a at=0,2,0
    hook b at=2,2,0
    hook c at=3,2,0
    string eaves hooks=a,b supply=plug bulbs=3 watts=0.765
    string rail hooks=b,c supply=plug bulbs=2 watts=0.765
    chase comet on=rail,eaves color=#c80000,#0000c8 speed=-1 spacing=3 tail=2
    """
  stdout = """
    frame,seconds,bulb,string,red,green,blue
    0,0.000,0,eaves,50,0,0
    0,0.000,1,eaves,0,0,0
    0,0.000,2,eaves,0,0,200
    0,0.000,3,rail,200,0,0
    0,0.000,4,rail,50,0,0
    1,1.000,0,eaves,0,0,0
    1,1.000,1,eaves,0,0,200
    1,1.000,2,eaves,0,0,50
    1,1.000,3,rail,50,0,0
    1,1.000,4,rail,0,0,0
    2,2.000,0,eaves,0,0,200
    2,2.000,1,eaves,0,0,50
    2,2.000,2,eaves,0,0,0
    2,2.000,3,rail,0,0,0
    2,2.000,4,rail,0,0,200

    """
  expect result_for("table", show) == CommandResult { stdout }
}

test "a twinkle's colors repeat from run to run, and add to a glow's" with scenarios {
  show = """
    show length=1.5 fps=2 ease=0
    supply plug watts=10
    hook a at=0,2,0
    hook b at=4,2,0
    string eaves hooks=a,b supply=plug bulbs=4 watts=0.765
    glow base color=#000a00
    twinkle frost color=#c80000,#0000c8 density=70
    """
  stdout = """
    frame,seconds,bulb,string,red,green,blue
    0,0.000,0,eaves,199,10,0
    0,0.000,1,eaves,0,10,0
    0,0.000,2,eaves,0,10,0
    0,0.000,3,eaves,178,10,0
    1,0.500,0,eaves,1,10,0
    1,0.500,1,eaves,0,10,159
    1,0.500,2,eaves,0,10,0
    1,0.500,3,eaves,22,10,0
    2,1.000,0,eaves,199,10,0
    2,1.000,1,eaves,0,10,41
    2,1.000,2,eaves,0,10,0
    2,1.000,3,eaves,178,10,0

    """
  expect result_for("table", show) == CommandResult { stdout }
}
