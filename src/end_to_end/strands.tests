// Where a strand's bulbs hang, and what becomes of the spare and missing ones.
import server/scenarios { CommandResult }
import ../main { output_for, result_for }

// From the eaves to the rail is a link of 1 m, straight down.
const steps = """
  hook a at=0,2,0
  hook b at=2,2,0
  hook c at=2,1,0
  hook d at=3,1,0
  string rail hooks=c,d
  string eaves hooks=a,b
  """

test "a strand's bulbs take its own line's place, and the spare ones its name" with scenarios {
  show = """
    supply plug watts=10
    {steps}
    string door hooks=a,d supply=plug bulbs=2 watts=0.3
    strand main along=eaves,rail supply=plug bulbs=11 pitch=0.5 watts=0.3
    string post hooks=b,c supply=plug bulbs=1 watts=0.3
    """
  expect output_for("bulbs", show) == """
    bulb,string,supply,along,x,y,z
    0,door,plug,0.000,0.000,2.000,0.000
    1,door,plug,3.162,3.000,1.000,0.000
    2,eaves,plug,0.000,0.000,2.000,0.000
    3,eaves,plug,0.500,0.500,2.000,0.000
    4,eaves,plug,1.000,1.000,2.000,0.000
    5,eaves,plug,1.500,1.500,2.000,0.000
    6,eaves,plug,2.000,2.000,2.000,0.000
    7,main,plug,2.500,2.000,1.500,0.000
    8,rail,plug,3.000,2.000,1.000,0.000
    9,rail,plug,3.500,2.500,1.000,0.000
    10,rail,plug,4.000,3.000,1.000,0.000
    11,main,plug,4.500,3.000,1.000,0.000
    12,main,plug,5.000,3.000,1.000,0.000
    13,post,plug,0.500,2.000,1.500,0.000

    """
}

test "rounding doesn't push a bulb off the end of a stretch or a route" with scenarios {
  show = """
    supply plug watts=10
    hook a at=0,2,0
    hook b at=0.3,2,0
    hook c at=0.3,1.6,0
    strand main along=top,side supply=plug set=7 pitch=0.1 lead=0.1 watts=0.3
    string top hooks=a,b
    string side hooks=b,c
    """
  expect output_for("bulbs", show) == """
    bulb,string,supply,along,x,y,z
    0,top,plug,0.100,0.100,2.000,0.000
    1,top,plug,0.200,0.200,2.000,0.000
    2,top,plug,0.300,0.300,2.000,0.000
    3,side,plug,0.400,0.300,1.900,0.000
    4,side,plug,0.500,0.300,1.800,0.000
    5,side,plug,0.600,0.300,1.700,0.000
    6,side,plug,0.700,0.300,1.600,0.000

    """
}

test "comets and a glow's colors skip the spare bulbs, which stay dark" with scenarios {
  show = """
    show length=2 fps=1 ease=1
    supply plug watts=10
    {steps}
    strand main along=eaves,rail supply=plug bulbs=10 pitch=0.5 watts=0.3
    chase comet on=main color=#c80000 speed=2.5 spacing=4 tail=1
    glow stripes color=#006400,#000064
    glow step on=rail color=#0a0a0a
    """
  expect output_for("table", show) == """
    frame,seconds,bulb,string,red,green,blue
    0,0.000,0,eaves,200,100,0
    0,0.000,1,eaves,0,0,100
    0,0.000,2,eaves,0,100,0
    0,0.000,3,eaves,0,0,100
    0,0.000,4,eaves,0,100,0
    0,0.000,5,main,0,0,0
    0,0.000,6,rail,10,10,110
    0,0.000,7,rail,10,110,10
    0,0.000,8,rail,10,10,110
    0,0.000,9,main,0,0,0
    1,1.000,0,eaves,0,100,0
    1,1.000,1,eaves,0,0,100
    1,1.000,2,eaves,0,100,0
    1,1.000,3,eaves,0,0,100
    1,1.000,4,eaves,50,100,0
    1,1.000,5,main,0,0,0
    1,1.000,6,rail,60,10,110
    1,1.000,7,rail,210,110,10
    1,1.000,8,rail,10,10,110
    1,1.000,9,main,0,0,0

    """
}

// The hung bulbs ask for 2.48 W, so it's the spare ones that put the supply over its limit.
test "spare bulbs are reported, and their idle power counts" with scenarios {
  show = """
    show length=1 fps=1 ease=1
    supply plug watts=2.5
    {steps}
    strand main along=eaves,rail supply=plug set=20 pitch=0.5 watts=0.3 idle=0.01
    glow snow color=white
    """
  expect output_for("power", show) == """
    20 bulbs, 1 frame at 1 fps

    Supply plug, limit 2.5 W
      main has 20 bulbs (1 set) on a route of 4.00 m: 8 hung, 12 spare, 0 missing.
        eaves has 5 bulbs on 2.00 m of wire, and its lowest is 2.00 m up. The first is bulb 0.
        rail has 3 bulbs on 1.00 m of wire, and its lowest is 1.00 m up. The first is bulb 6.
      The show asks for up to 2.6 W, at 0.00 s, and is over the limit on 1 frame.
      After dimming it draws up to 2.497 W.
      snow dims to 96%.

    """
}

test "the report says how many sets go along the eaves and round the oak" with scenarios {
  show = """
    show length=2 fps=10 ease=1
    supply plug watts=60
    hook left at=0,2.5,0
    hook right at=4,2.5,0
    trunk oak at=5.5,0,1 radius=0.25 height=2.2
    string eaves hooks=left,right sag=0.5
    spiral wrap trunk=oak turns=6 from=2.2 to=0.3
    strand main along=eaves,wrap supply=plug set=50 pitch=0.1 lead=0.3 watts=0.3 idle=0.005
    glow snow color=white
    """
  expect output_for("power", show) == """
    200 bulbs, 20 frames at 10 fps

    Supply plug, limit 60 W
      main has 200 bulbs (4 sets) on a route of 15.75 m: 135 hung, 65 spare, 0 missing.
        eaves has 39 bulbs on 4.16 m of wire, and its lowest is 2.00 m up. The first is bulb 0.
        wrap has 96 bulbs on 9.61 m of wire, and its lowest is 0.31 m up. The first is bulb 59.
      The show draws up to 41.5 W, at 0.00 s, so nothing is dimmed.

    """
}

test "a short strand is reported with its missing bulbs and its bare stretch" with scenarios {
  show = """
    show length=1 fps=1 ease=1
    supply plug watts=10
    {steps}
    strand main along=eaves,rail supply=plug bulbs=4 pitch=0.5 watts=0.3
    glow snow color=white on=eaves
    sweep wave on=rail
    """
  expect output_for("power", show) == """
    4 bulbs, 1 frame at 1 fps

    Supply plug, limit 10 W
      main has 4 bulbs on a route of 4.00 m: 4 hung, 0 spare, 5 missing.
        eaves has 4 bulbs on 2.00 m of wire, and its lowest is 2.00 m up. The first is bulb 0.
        rail has no bulbs on 1.00 m of wire.
      The show draws up to 1.2 W, at 0.00 s, so nothing is dimmed.

    """
}

test "a strand is reported under its own supply, with the tables' numbers" with scenarios {
  show = """
    show length=1 fps=1
    supply plug watts=1
    supply yard watts=1
    {steps}
    string door hooks=a,b supply=yard bulbs=1000 watts=1
    strand main along=rail,eaves supply=plug bulbs=1 pitch=0.001 watts=1
    string post hooks=b,c supply=plug bulbs=1 watts=1
    """
  expect output_for("power", show).contains("""
    Supply plug, limit 1 W
      main has 1 bulb on a route of 6.16 m: 1 hung, 0 spare, 6,162 missing.
        rail has 1 bulb on 1.00 m of wire, and its lowest is 1.00 m up. The first is bulb 1000.
        eaves has no bulbs on 2.00 m of wire.
      post has 1 bulb on 1.00 m of wire, and its lowest is 1.50 m up.

    """)
}

test "a strand's mistakes exit with 1" with scenarios {
  strand = "strand main along=eaves,rail supply=plug bulbs=11 pitch=0.5 watts=0.3"
  (more, message) = each(
    (" idle=0.01", "line 1: this supply's bulbs draw 0.11 W even when they're dark"),
    (
      "\nstrand extra along=rail supply=plug bulbs=3 pitch=0.5 watts=0.3",
      "line 9: 'rail' is used twice. It's already in the strand on line 8",
    ),
  )
  expect result_for("power", "supply plug watts=0.1\n{steps}\n{strand}{more}")
    == CommandResult { exit_code: 1, stderr: "lights: {message}\n" }
}

test "a string that a strand runs along can't have bulbs too" with scenarios {
  show = """
    supply plug watts=10
    hook a at=0,2,0
    hook b at=4,2,0
    string eaves hooks=a,b supply=plug bulbs=3 watts=0.3
    strand main along=eaves supply=plug bulbs=5 pitch=1 watts=0.3
    """
  stderr = "lights: line 4: 'eaves' is a stretch of the strand on line 5: it can't have its own "
    + "supply=\n"
  expect result_for("bulbs", show) == CommandResult { exit_code: 1, stderr }
}
