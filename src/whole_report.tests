// Whole reports, byte for byte, with the choices that the search is free to make.
import server/scenarios { CommandResult, run_command }
import ./command { expect_output, with_model }

const legend = """
  Tension is positive. q is a member's force divided by its length, and R is a support's reaction.
  A number that begins with ~ is rounded, and all the others are exact.
  """

fn expect_report_from_input(arguments: Str, model: Str, exit_code: u8, stdout: Str) {
  with_model("", () => {
    expect run_command(arguments, input: model) == CommandResult { exit_code, stdout }
  })
}

test "a bracket has a value for each force, and falls without its stay" with scenarios {
  model = """
    joint foot 0 0
    joint top 0 3
    joint tip 4 0
    support foot
    support top
    bar boom foot tip
    cable stay top tip
    load tip 0 -10
    """
  expected = """
    {legend}

    == Whole structure: STANDS ==

    Forces:
      element         state            force  exactly
      support foot x  reaction      ~13.3333  R = 40/3
      support foot y  reaction             0  R = 0
      support top x   reaction     ~-13.3333  R = -40/3
      support top y   reaction            10  R = 10
      bar boom        compression  ~-13.3333  q = -10/3
      cable stay      tension       ~16.6667  q = 10/3

    == Without cable stay: FALLS ==

    No forces can balance the loads in this shape.

    The loads drive this motion:
      joint  moves by  exactly
      tip    (0, -1)   (0, -1)

    == Summary ==

    The whole structure stands.

    With one member removed at a time:
      bar boom    FALLS  can't be removed
      cable stay  FALLS  can't be removed

    """
  expect_output("", model, 0, expected)
}

test "bars in line have relations, a locked-in stress and a two-way motion" with scenarios {
  model = """
    joint A 0 0
    joint B 1 0
    joint C 3 0
    support A
    support C
    bar ab A B
    bar bc B C
    load B 6 0
    """
  expected = """
    {legend}

    == Whole structure: MOVABLE ==

    The loads balance, but the structure can move, and it may not be stable.

    Forces:
      element      state         force  exactly
      support A x  undetermined         R = -6 - 2 * q(bc)
      support A y  reaction          0  R = 0
      support C x  undetermined         R = 2 * q(bc)
      support C y  reaction          0  R = 0
      bar ab       undetermined         q = 6 + 2 * q(bc)
      bar bc       undetermined         depends on stiffness

    Locked-in stress 1, which may be added in any amount that leaves no cable pushing:
      element      added force  exactly
      support A x           -2  R = -2
      support C x            2  R = 2
      bar ab                 2  q = 2
      bar bc                 2  q = 1

    Free motion 1, either way, with every member keeping its length:
      joint  moves by  exactly
      B      (0, 1)    (0, 1)

    == Summary ==

    The whole structure balances its loads, but it can move.

    With one member removed at a time:
      bar ab  MOVABLE  the rest balances, but can move
      bar bc  MOVABLE  the rest balances, but can move

    """
  expect_report_from_input("", model, 1, expected)
}

test "a lifted weight names the cable that would have to push" with scenarios {
  model = """
    joint top 0 0
    joint w 0 -2
    support top
    support w x
    cable cord top w
    load w 0 5
    """
  expected = """
    {legend}

    == Whole structure: FALLS ==

    To balance the loads in this shape, cable cord would have to push.

    The loads drive this motion:
      joint  moves by  exactly
      w      (0, 1)    (0, 1)

    == Without cable cord: FALLS ==

    No forces can balance the loads in this shape.

    The loads drive this motion:
      joint  moves by  exactly
      w      (0, 1)    (0, 1)

    == Summary ==

    The whole structure falls, even before any member is removed.

    With one member removed at a time:
      cable cord  FALLS  can't be removed

    """
  expect_report_from_input("-", model, 1, expected)
}

test "a slack tether has a one-way motion, however untidily it's written" with scenarios {
  model = "\u{feff}# An unloaded tether\r\ncable\ttie A B # declared first\r\n\r\n"
    + "joint A 0 0 0\r\njoint B +.5 0 0\r\nsupport A\r\nsupport B z y\r\n"
    + "load B 1/3 0 0\r\nload B -2/6 0 0\r\n"
  expected = """
    {legend}

    == Whole structure: MOVABLE ==

    The loads balance, but the structure can move, and it may not be stable.

    Forces:
      element      state     force  exactly
      cable tie    slack         0  q = 0
      support A x  reaction      0  R = 0
      support A y  reaction      0  R = 0
      support A z  reaction      0  R = 0
      support B z  reaction      0  R = 0
      support B y  reaction      0  R = 0

    Free motion 1, this way only, slackening cable tie:
      joint  moves by    exactly
      B      (-1, 0, 0)  (-1, 0, 0)

    == Without cable tie: MOVABLE ==

    The loads balance, but the structure can move, and it may not be stable.

    Forces:
      element      state     force  exactly
      support A x  reaction      0  R = 0
      support A y  reaction      0  R = 0
      support A z  reaction      0  R = 0
      support B z  reaction      0  R = 0
      support B y  reaction      0  R = 0

    Free motion 1, either way, with every member keeping its length:
      joint  moves by    exactly
      B      (-1, 0, 0)  (-1, 0, 0)

    == Summary ==

    The whole structure balances its loads, but it can move.

    With one member removed at a time:
      cable tie  MOVABLE  the rest balances, but can move

    """
  expect_report_from_input("", model, 1, expected)
}
