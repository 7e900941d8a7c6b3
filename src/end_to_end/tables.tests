// What `bulbs` and `table` print.
import server/scenarios { CommandResult, run_command }
import ../main { output_for }
import ./shows { two_supplies, with_porch }

test "each bulb is listed with its own number, string, supply and place" with scenarios {
  expect output_for("bulbs", two_supplies) == """
    bulb,string,supply,along,x,y,z
    0,eaves,plug,0.000,3.000,2.000,4.000
    1,eaves,plug,5.000,0.000,2.000,0.000
    2,wrap,yard,0.000,6.000,3.250,1.500
    3,wrap,yard,0.931,5.500,2.750,1.000
    4,wrap,yard,1.862,6.000,2.250,0.500
    5,wrap,yard,2.793,6.500,1.750,1.000
    6,wrap,yard,3.724,6.000,1.250,1.500

    """
}

test "the table has each bulb's color in each frame" with scenarios {
  expected = """
    frame,seconds,bulb,string,red,green,blue
    0,0.000,0,eaves,0,0,200
    0,0.000,1,eaves,0,200,0
    0,0.000,2,eaves,0,0,200
    1,0.500,0,eaves,255,0,100
    1,0.500,1,eaves,255,100,0
    1,0.500,2,eaves,255,0,100
    2,1.000,0,eaves,0,0,200
    2,1.000,1,eaves,0,200,0
    2,1.000,2,eaves,0,0,200

    """
  with_porch(() => {
    expect run_command("table porch") == CommandResult { stdout: expected }
  })
}
