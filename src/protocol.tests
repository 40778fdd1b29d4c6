test "whatever token is sent is the one that's checked" (pieces: List<Text>) {
  token = pieces.join(" ").replace("\n", " ")
  line = "{each("LOGIN ", " \tlogin  ")}{token}"
  if token.trim().is_empty() {
    expect parse(line) fails Rejection.usage
  } else {
    expect parse(line) == :login(token.trim())
  }
}
