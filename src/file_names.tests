test "a level's name can be read back from its file's" {
  expect of_level("Gate-2") == "Gate-2.lvl"
  expect level_name("Gate-2.lvl") == "Gate-2"
}

test "the longest name just fills a file's" {
  expect of_level("n".repeat(max_level_name_size)).size == 255
}
