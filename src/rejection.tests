test "a refusal's line has its word, its message and what the case holds" {
  expect Rejection.full.line() == "ERR full the desk has no room for more\n"
  expect Rejection.long(1_024).line() == "ERR long a line has at most 1024 bytes\n"
  expect Rejection.down(true).line() == "ERR down the change wasn't saved\n"
  expect Rejection.down(false).line() == "ERR down the change may or may not have been saved\n"
}
