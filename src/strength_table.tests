// What --strength prints, and its exit code.
import server/scenarios
import ./command { expect_output }
import ./samples { canopy, hook, mast }

test "a structure that stands within its capacities exits with 0" with scenarios {
  capacities = "capacity boom 50 24\ncapacity lower 20\ncapacity upper 17"
  expected = """
    == Strength ==

      case           verdict  strength  sure   at best  limited by
      whole          STANDS   WITHIN    1.000  2.250    boom, lower, upper
      without lower  STANDS   WITHIN    1.250  1.250    upper
      without upper  STANDS   WITHIN    1.000  1.000    lower

    """
  expect_output("--strength", concat([canopy, capacities]), 0, expected)
}

test "strength may depend on how the load is shared" with scenarios {
  capacities = "capacity upper 10\ncapacity boom 50 12\ncapacity lower 30\n"
  expected = """
    == Strength ==

      case           verdict  strength    sure   at best  limited by
      whole          STANDS   DEPENDS     0.735  1.191    boom, upper
      without lower  STANDS   OVERLOADED  0.735  0.735    upper
      without upper  STANDS   OVERLOADED  0.750  0.750    boom

    """
  expect_output("--strength", concat([capacities, canopy]), 1, expected)
}

test "no factor is sure for a mast whose guys can be tightened" with scenarios {
  guys = ["north", "east", "south", "west"].map(guy => "capacity {guy} 13\n").join("")
  expected = """
    == Strength ==

      case           verdict  strength  sure  at best  limited by
      whole          STANDS   DEPENDS   none  2.542    mast
      without north  MOVABLE  DEPENDS   none  2.542    mast
      without east   STANDS   DEPENDS   none  2.542    mast
      without south  MOVABLE  DEPENDS   none  2.542    mast
      without west   FALLS

    """
  expect_output("--strength", concat([mast, "capacity mast 100 60\n", guys]), 1, expected)
}

test "a factor that's just below 1 is rounded down" with scenarios {
  expected = """
    == Strength ==

      case           verdict  strength    sure   at best  limited by
      whole          STANDS   OVERLOADED  0.999  0.999    left, right
      without left   FALLS
      without right  FALLS

    """
  expect_output("--strength", hook, 1, expected)
}

test "a member with no capacity can carry anything, and is listed" with scenarios {
  model = """
    joint top 0 0
    joint w 0 -7/3
    support top
    support w x
    bar rod top w
    cable tie top w
    load w 0 -10
    capacity tie 25
    """
  expected = """
    == Strength ==

      case         verdict  strength  sure       at best    limited by
      whole        STANDS   DEPENDS   none       unlimited
      without tie  STANDS   WITHIN    unlimited  unlimited

    Not checked: rod

    """
  expect_output("--strength", model, 1, expected)
}

test "a movable structure exits with 1, though it's within its capacities" with scenarios {
  model = """
    joint top 0 0
    joint w 0 -7/3
    support top
    cable one top w
    cable two top w
    load w 0 -10
    capacity one 10
    capacity two 50/3
    """
  expected = """
    == Strength ==

      case         verdict  strength  sure   at best  limited by
      whole        MOVABLE  WITHIN    1.000  2.666    one, two
      without one  MOVABLE  WITHIN    1.666  1.666    two
      without two  MOVABLE  WITHIN    1.000  1.000    one

    """
  expect_output("--strength", model, 1, expected)
}

test "cables with the same force and capacity are both named, whatever their lengths"
    with scenarios {
  model = """
    joint L -1 1
    joint R 2 2
    joint W 0 0
    support L
    support R
    load W 0 -10
    cable left L W
    cable right R W
    capacity left 10
    capacity right 10
    """
  expected = """
    == Strength ==

      case           verdict  strength  sure   at best  limited by
      whole          STANDS   WITHIN    1.414  1.414    left, right
      without left   FALLS
      without right  FALLS

    """
  expect_output("--strength", model, 0, expected)
}

test "three rafter bars with the same push and capacity are all named" with scenarios {
  model = """
    joint A 0 0
    joint M 2 1
    joint T 6 3
    joint B 12 0
    joint C 6 0
    support A
    support B y
    bar lower A M
    bar upper M T
    bar rafter T B
    bar web M C
    bar post T C
    bar tie1 A C
    bar tie2 C B
    load T 0 -20
    capacity lower 60 30
    capacity upper 60 30
    capacity rafter 60 30
    capacity web 10 10
    capacity post 10 10
    capacity tie1 50 10
    capacity tie2 50 10
    """
  expected = """
    == Strength ==

      case   verdict  strength  sure   at best  limited by
      whole  STANDS   WITHIN    1.341  1.341    lower, upper, rafter

    """
  expect_output("--strength", model, 0, expected)
}

test "a member is only named if it's near its limit however the load is shared" with scenarios {
  model = """
    joint L -1 1
    joint R 2 2
    joint W 0 0
    support L
    support R
    load W 0 -10
    cable left L W
    cable one R W
    cable two R W
    capacity left 10
    capacity one 4
    capacity two 6.000005
    """
  expected = """
    == Strength ==

      case          verdict  strength    sure   at best  limited by
      whole         STANDS   DEPENDS     0.565  1.414    left, two
      without left  FALLS
      without one   STANDS   OVERLOADED  0.848  0.848    two
      without two   STANDS   OVERLOADED  0.565  0.565    one

    """
  expect_output("--strength", model, 1, expected)
}

test "exactly 0.999999 of a limit counts, and any less doesn't" with scenarios {
  model = """
    joint top 0 0
    joint a 0 -1
    joint b 0 -3
    joint w 0 -6
    support top
    support a x
    support b x
    support w x
    cable first top a
    cable second a b
    cable third b w
    load w 0 -500000
    capacity first 1000000
    capacity second 999999
    capacity third 1000000.1
    """
  expected = """
    == Strength ==

      case            verdict  strength  sure   at best  limited by
      whole           STANDS   WITHIN    1.999  1.999    first, second
      without first   FALLS
      without second  FALLS
      without third   FALLS

    """
  expect_output("--strength", model, 0, expected)
}

test "--strength works in space, and a bar's push can be what limits it" with scenarios {
  model = """
    joint top 0 0 4
    joint A 3 0 0
    joint B 0 3 0
    joint C 0 0 0
    support A
    support B
    support C
    bar mast C top
    cable east A top
    cable north B top
    load top -3 -6 -8
    capacity mast 100 25
    capacity east 30
    """
  expected = """
    == Strength ==

      case           verdict  strength  sure   at best  limited by
      whole          STANDS   WITHIN    1.250  1.250    mast
      without east   FALLS
      without north  FALLS

    Not checked: north

    """
  expect_output("--strength", model, 0, expected)
}
