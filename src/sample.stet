// The team's writing, as a list of messages.

// Each line is a message, whose line break is typed with it.
pub fn split_messages(file_text: Str) -> List<Text> {
  text = file_text.trim_prefix("\u{feff}").replace("\r\n", "\n")
  var messages = List<Text>(), start = 0
  for at, byte in text.bytes {
    if byte == '\n' or at + 1 == text.size {
      messages.push(text[start..at + 1])
      start = at + 1
    }
  }

  messages
}

expect split_messages("") == []
expect split_messages("\u{feff}a\r\n\nb\rc") == ["a\n", "\n", "b\rc"]

test "the messages add up to the text" (lines: List<Text>) {
  text = lines.join("\n")
  expect split_messages("\u{feff}" + text.replace("\n", "\r\n")).join("") == text
}
