// What `bulbs` and `table` print.
import server/scenarios { CommandResult, run_command }
import ../main { output_for, result_for }
import ./shows { two_supplies, with_porch }

test "each bulb is listed with its own number, string, supply and place" with scenarios {
  expect output_for("bulbs", two_supplies) == """
    bulb,string,supply,along,x,y,z
    0,eaves,plug,0.000,3.000,2.000,4.000
    1,eaves,plug,5.000,0.000,2.000,0.000
    2,wrap,yard,0.000,6.000,3.250,1.500
    3,wrap,yard,0.931,5.500,2.750,1.000
    4,wrap,yard,1.862,6.000,2.250,0.500
    5,wrap,yard,2.793,6.500,1.750,1.000
    6,wrap,yard,3.724,6.000,1.250,1.500

    """
}

test "the table has each bulb's color in each frame" with scenarios {
  expected = """
    frame,seconds,bulb,string,red,green,blue
    0,0.000,0,eaves,0,0,200
    0,0.000,1,eaves,0,200,0
    0,0.000,2,eaves,0,0,200
    1,0.500,0,eaves,255,0,100
    1,0.500,1,eaves,255,100,0
    1,0.500,2,eaves,255,0,100
    2,1.000,0,eaves,0,0,200
    2,1.000,1,eaves,0,200,0
    2,1.000,2,eaves,0,0,200

    """
  with_porch(() => {
    expect run_command("table porch") == CommandResult { stdout: expected }
  })
}

test "bulbs follow a spiral down, a slack wire over two spans, and a sag" with scenarios {
  show = """
    show length=1000000 fps=1000 ease=0
    supply plug watts=10
    hook a at=0,2,0
    hook b at=4,2,0
    hook c at=4,2,2
    trunk oak at=6,0,1 radius=0.5 height=3
    spiral wrap trunk=oak turns=-1 from=3 to=1 supply=plug bulbs=5 watts=0.3
    string eaves hooks=a,b,c supply=plug bulbs=7 watts=0.765 length=7.2
    string door hooks=a,b supply=plug bulbs=1 watts=0.765 sag=0.5
    """
  stdout = """
    bulb,string,supply,along,x,y,z
    0,wrap,plug,0.000,6.000,3.000,1.500
    1,wrap,plug,0.931,5.500,2.500,1.000
    2,wrap,plug,1.862,6.000,2.000,0.500
    3,wrap,plug,2.793,6.500,1.500,1.000
    4,wrap,plug,3.724,6.000,1.000,1.500
    5,eaves,plug,0.000,0.000,2.000,0.000
    6,eaves,plug,1.200,0.870,1.181,0.000
    7,eaves,plug,2.400,2.000,0.831,0.000
    8,eaves,plug,3.600,3.130,1.181,0.000
    9,eaves,plug,4.800,4.000,2.000,0.000
    10,eaves,plug,6.000,4.000,1.415,1.000
    11,eaves,plug,7.200,4.000,2.000,2.000
    12,door,plug,2.081,2.000,1.500,0.000

    """
  expect result_for("bulbs", show) == CommandResult { stdout }
}
