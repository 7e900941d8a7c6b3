const yard = """
  supply plug watts=10
  hook left at=0,2,0
  hook right at=4,2,0
  trunk oak at=6,0,1 radius=0.25 height=2
  """

const lights = "supply=plug bulbs=3 watts=0.3"

// Returns what's wrong with these lines, when they follow the yard's.
fn mistake_in(lines: Str) -> Text {
  _ = read_show("{yard}\n{lines}") catch e { return e.message }
  "nothing"
}

test "bulbs are in the order of their strings' lines, whatever comes between" {
  show = read_show("""
    spiral wrap trunk=oak turns=1 supply=spare bulbs=2 watts=1 idle=0.005
    {yard}
    string eaves hooks=right,left {lights}
    supply spare watts=2.5
    """)
  expect show.strings.map(string => string.name) == ["wrap", "eaves"]
  expect show.bulbs.map(bulb => bulb.position.x.round()) == [6.0, 6, 4, 2, 0]
  expect show.bulbs.map(bulb => show.supplies[bulb.supply].limit)
    == [2500, 2500, 10_000, 10_000, 10_000]
  expect show.bulbs[0].idle == 5 and show.bulbs[0].full == 1000
}

test "a layout that can't be built is refused" {
  expect mistake_in("") == "there are no lights. Add a string or a spiral"
  expect mistake_in("rope a").starts_with("a line can't start with 'rope'. Use one of ")
  expect mistake_in("hook left at=1,1,1") == "there's already one hook named 'left'"
  expect mistake_in("string a hooks=left,top {lights}") == "there's no hook named 'top'"
  expect mistake_in("string a hooks=left {lights}") == "a string needs at least two hooks"
  expect mistake_in("string a hooks=left,right,right {lights}")
    == "hooks 2 and 3 of this string are in the same place"
  expect mistake_in("string a hooks=left,right length=3 {lights}")
    == "the string is too short. These hooks need 4 m"
  expect mistake_in("string a hooks=left,right length=5 sag=1 {lights}")
    == "give sag= or length=, but not both"
  expect mistake_in("spiral a trunk=oak to=3 turns=2 {lights}") == "to must be a number from 0 to 2"
  expect mistake_in("spiral a trunk=oak turns=0 {lights}") == "a spiral needs some turns"
  expect mistake_in("string a hooks=left,right {lights}\nspiral a trunk=oak turns=1 {lights}")
    == "there's already one string named 'a'"
}
