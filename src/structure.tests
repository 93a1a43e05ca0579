import ./model_file

test "a member pulls its ends together, and a support acts along its axis" {
  model = model_file.parse("joint A 0 0\njoint B 2 1.5\nbar b A B\nsupport A y\nload B 0 -5")
  equations = model.equations()
  expect "{equations.rows.map(row => row.entries)}" == "[[4, 0], [3, 2], [-4, 0], [-3, 0]]"
  expect "{equations.loads.entries}" == "[0, 0, 0, -10]"
}
