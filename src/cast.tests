test "an \"and\" after the last comma separates two names, where a list has room for them" {
  cases: List<(Str, List<Text>)> = [
    ("Ann, Bob, Sandy AND Dev", ["Ann", "Bob", "Sandy", "Dev"]),
    ("red, green, blue, and black and white", ["red", "green", "blue", "black and white"]),
    ("black and white, red, green, blue", ["black and white", "red", "green", "blue"]),
    ("red, green, blue, tan, black and white", ["red", "green", "blue", "tan", "black and white"]),
  ]
  for (text, names) in cases { expect parse_list(text) == names }
}
