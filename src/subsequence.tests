fn kept(letters: Str) -> Text {
  keys: List<Text> = letters.char_list().map(c => "{c}")
  longest_in_order(keys).map(at => keys[at]).join("")
}

expect kept("") == ""
expect kept("abc") == "abc"
expect kept("zabc") == "abc"
expect kept("bcda") == "bcd"
expect kept("cba").size == 1

test "equal keys are in order" {
  expect kept("aabbb") == "aabbb"
  expect kept("bbabb") == "bbbb"
}
