import ./analysis { Analysis }
import ./model_file
import ./samples { hanger, three_cables }

fn section(model: Str, removed: Size? = none) -> Text {
  analysis = Analysis(model_file.parse(model))
  case_section(analysis.structure, removed, analysis.solve(removed))
}

test "undetermined forces get relations and a locked-in stress, but no values" {
  expect section(three_cables) == """
    == Whole structure: STANDS ==

    Forces:
      element       state         force  exactly
      cable middle  undetermined         q = 2 - 2 * q(right)
      cable left    undetermined         q = q(right)
      cable right   undetermined         depends on stiffness
      support A x   undetermined         R = -3 * q(right)
      support A y   undetermined         R = 4 * q(right)
      support B x   undetermined         R = 3 * q(right)
      support B y   undetermined         R = 4 * q(right)
      support D x   reaction          0  R = 0
      support D y   undetermined         R = 8 - 8 * q(right)

    Locked-in stress 1, which may be added in any amount that leaves no cable pushing:
      element       added force  exactly
      cable middle           -8  q = -2
      cable left              5  q = 1
      cable right             5  q = 1
      support A x            -3  R = -3
      support A y             4  R = 4
      support B x             3  R = 3
      support B y             4  R = 4
      support D y            -8  R = -8

    """
}

test "a movable case shows its slack cable and its motion, but not the removed member" {
  expect section(three_cables, 1) == """
    == Without cable left: MOVABLE ==

    The loads balance, but the structure can move, and it may not be stable.

    Forces:
      element       state     force  exactly
      cable middle  tension       8  q = 2
      cable right   slack         0  q = 0
      support A x   reaction      0  R = 0
      support A y   reaction      0  R = 0
      support B x   reaction      0  R = 0
      support B y   reaction      0  R = 0
      support D x   reaction      0  R = 0
      support D y   reaction      8  R = 8

    Free motion 1, this way only, slackening cable right:
      joint  moves by  exactly
      C      (1, 0)    (1, 0)

    """
}

test "a case that needs a cable to push names it, and shows no forces" {
  expect section("{hanger}\nload C 0 9") == """
    == Whole structure: FALLS ==

    To balance the loads in this shape, cable left would have to push.

    The loads drive this motion:
      joint  moves by    exactly
      C      (-1, 0.75)  (-1, 3/4)

    """
}

test "where either of two cables could do the pushing, it doesn't say that both would have to" {
  text = section("{hanger}\ncable spare A C\nload C -3 12")
  expect text.contains("one of these would have to push: cable left, cable spare.\n")
}

expect section("joint A 0 0").contains("Forces: none, since there are no members or supports.\n")
expect section(hanger, 0).contains("No forces can balance the loads")

test "a bar may be in compression, or carry nothing" {
  text = section(hanger.replace("cable", "bar") + "\nload C 6 16")
  expect text.contains("bar left     unloaded         0  q = 0\n")
  expect text.contains("bar right    compression    -10  q = -2\n")
}
