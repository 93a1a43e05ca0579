// What --peak prints, and its exit code.
import server/scenarios
import ./command { expect_output }
import ./samples { canopy, hanger, three_cables }

test "--peak shows the hardest-working cable with each cable out" with scenarios {
  expected = """
    == Peak tension ==

      case           verdict  tension  in
      without lower  STANDS   13.6     upper
      without upper  STANDS   20       lower

    """
  expect_output("--peak", concat([canopy, "capacity upper 10"]), 0, expected)
}

const fan = """
  joint hook 0 0
  joint A -1 1
  joint B 0 1
  joint C 1 1
  support A
  support B
  support C
  cable west A hook
  cable middle B hook
  cable east C hook
  load hook 0 -10
  """

test "cables that carry exactly the peak are all named" with scenarios {
  expected = """
    == Peak tension ==

      case            verdict  tension   in
      without west    MOVABLE  10        middle
      without middle  STANDS   ~7.07107  west, east
      without east    MOVABLE  10        middle

    """
  expect_output("--peak", fan, 0, expected)
}

test "tensions that only round alike aren't a tie" with scenarios {
  expected = """
    == Peak tension ==

      case            verdict  tension   in
      without west    FALLS
      without middle  STANDS   ~7.07107  west
      without east    STANDS   ~10.0000  middle

    """
  expect_output("--peak", "{fan}\nload hook 0.0000001 0", 0, expected)
}

test "the peak is a force and not a q, and bars and supports don't count" with scenarios {
  model = """
    joint hook 0 0
    joint A -30 40
    joint B 4 3
    joint C 12 5
    joint D 50 10
    joint E 50 0
    support A
    support B
    support C
    support D
    support E x
    cable long A hook
    cable short B hook
    cable flat C hook
    bar rod D E
    load hook 0 -10
    load E 0 -100
    """
  expected = """
    == Peak tension ==

      case           verdict  tension   in
      without long   FALLS
      without short  STANDS   ~9.52381  long
      without flat   STANDS   8         long

    """
  expect_output("--peak", model, 0, expected)
}

test "--peak works in space" with scenarios {
  model = """
    joint hook 0 0 0
    joint A 3 0 4
    joint B 0 3 4
    joint C -3 0 4
    joint D 0 -3 4
    support A
    support B
    support C
    support D
    cable east A hook
    cable north B hook
    cable west C hook
    cable south D hook
    load hook 3 3/2 -20
    """
  expected = """
    == Peak tension ==

      case           verdict  tension  in
      without east   STANDS   11.25    south
      without north  STANDS   13.75    west
      without west   FALLS
      without south  FALLS

    """
  expect_output("--peak", model, 0, expected)
}

test "slack cables have a peak of 0, and a movable structure exits with 1" with scenarios {
  model = """
    joint roof 0 5
    joint lamp 0 0
    joint east 4 0
    joint far 8 3
    support roof
    support east
    support far
    bar rod roof lamp
    cable near lamp east
    cable long lamp far
    load lamp 0 -8
    """
  expected = """
    == Peak tension ==

      case          verdict  tension  in
      without near  MOVABLE  0
      without long  MOVABLE  0

    """
  expect_output("--peak", model, 1, expected)
}

test "the peak is 0 if no cable is left" with scenarios {
  expected = """
    == Peak tension ==

      case           verdict  tension  in
      without right  MOVABLE  0

    """
  expect_output("--peak", "{hanger.replace("cable left", "bar left")}\nload C 6 0", 1, expected)
}

test "a peak that depends on stiffness has no value, and names no cable" with scenarios {
  expected = """
    == Peak tension ==

      case            verdict  tension       in
      without middle  STANDS   undetermined
      without left    MOVABLE  undetermined
      without right   MOVABLE  undetermined
      without spare   STANDS   undetermined

    """
  expect_output("--peak", "{three_cables}\ncable spare D C", 0, expected)
}

test "an undetermined peak names no cable, even one that always works hardest" with scenarios {
  model = """
    joint T 0 4
    joint W 0 0
    joint L -3 -4
    joint R 3 -4
    support T
    support L
    support R
    support W x
    cable top T W
    cable left L W
    cable right R W
    load W 0 -10
    """
  expected = """
    == Peak tension ==

      case           verdict  tension       in
      without top    FALLS
      without left   STANDS   undetermined
      without right  STANDS   undetermined

    """
  expect_output("--peak", model, 0, expected)
}

test "a peak that no undetermined cable could pass has its value" with scenarios {
  lamp = "joint L 3 1\nsupport L x\ncable cord B L\nload L 0 -9"
  expected = """
    == Peak tension ==

      case            verdict  tension  in
      without middle  STANDS   9        cord
      without left    MOVABLE  9        cord
      without right   MOVABLE  9        cord
      without cord    FALLS
      without spare   STANDS   9        cord

    """
  expect_output("--peak", "{three_cables}\n{lamp}\ncable spare D C", 0, expected)
}

test "cables that could at most equal the peak aren't named" with scenarios {
  model = """
    joint T 0 4
    joint W 0 0
    joint R 5 4
    joint lamp 5 0
    support T
    support R
    support W x
    support lamp x
    cable one T W
    cable two T W
    cable three T W
    cable cord R lamp
    load W 0 -8
    load lamp 0 -8
    """
  expected = """
    == Peak tension ==

      case           verdict  tension  in
      without one    STANDS   8        cord
      without two    STANDS   8        cord
      without three  STANDS   8        cord
      without cord   FALLS

    """
  expect_output("--peak", model, 0, expected)
}
