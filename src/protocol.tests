test "a label is read back as it was written" (label: Label) {
  expect parse_command("CLIP {format_label(label)}") == :put_clip(label)
}

test "an order is read back as it was written" (clip: Name, order: Order) {
  expect parse_command("ORDER {format_order(clip, order)}") == :put_order(clip, order)
}

test "a group can't be named as the empty list is written" {
  expect parse_command("CLIP tea 1 1 1 * -,-") is none
}

test "no line makes the parsers panic" (line: List<u8>) {
  expect parse_greeting(line) is none or parse_command(line) is none or parse_cue(line) is none
}
