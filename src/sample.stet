// The team's writing, as a list of messages.

// The messages are the file's lines. Nothing is lost but a byte-order mark, and the CR of a CR LF.
pub spec fn are_lines_of(messages: [Text], file_text: Str) -> Bool {
  messages.join("") == file_text.trim_prefix("\u{feff}").replace("\r\n", "\n")
    and every index, message in messages {
      is_one_line(message) and (index == messages.size - 1 or message[message.size - 1] == '\n')
    }
}

spec fn is_one_line(message: [u8]) -> Bool {
  message.size > 0 and every at in 0..message.size - 1 { message[at] != '\n' }
}

// Each line is a message, whose line break is typed with it.
pub fn split_messages(file_text: Str) -> List<Text> {
  claim are_lines_of(result, file_text)

  text = file_text.trim_prefix("\u{feff}").replace("\r\n", "\n")
  var messages = List<Text>(), start = 0
  for at, byte in text.bytes {
    invariant 0 <= start <= at and (at < text.size or start == at)
    invariant messages.join("") == text.bytes[..start]
    invariant every waiting in start..at { text[waiting] != '\n' }
    invariant every index, message in messages {
      is_one_line(message)
        and (message[message.size - 1] == '\n' or (index == messages.size - 1 and at == text.size))
    }

    if byte == '\n' or at + 1 == text.size {
      messages.push(text[start..at + 1])
      start = at + 1
    }
  }

  messages
}

expect split_messages("") == []
expect split_messages("\u{feff}a\r\n\nb\rc") == ["a\n", "\n", "b\rc"]

test "the messages add up to the text" (lines: List<Text>) {
  text = lines.join("\n")
  expect split_messages("\u{feff}" + text.replace("\n", "\r\n")).join("") == text
}
