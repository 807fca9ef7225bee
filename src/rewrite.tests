fn rewritten(text: Str) -> Text { write(text, Retiming.of(template_file.parse(text))) }

const settings = "session 8:00-8:30\nlong-wait 10\nlimit 0%\ngrid 15\nvisit a 5\nvisit long 29\n"

test "only a moved slot's time is replaced, even if its name or comment has the same one" {
  expect rewritten("{settings}visit b 20\nvisit 8:05 5\nslot 8:00 b\n\tslot  8:05\t8:05#8:05 \n")
    == "{settings}visit b 20\nvisit 8:05 5\nslot 8:00 b\n\tslot  08:15\t8:05#8:05 \n"
}

test "a slot that's left out is told apart from a line or a comment that's the same" {
  expect rewritten("{settings}#  slot 8:00 long\n  slot 8:00 long\n  slot 8:00 long")
    == "{settings}#  slot 8:00 long\n  slot 8:00 long\n# left out:   slot 8:00 long"
}

test "a byte-order mark stays at the start of the file" {
  mark = each("\u{FEFF}", "\u{FEFF}\u{FEFF}")
  expect rewritten("{mark}slot 8:05 long\nslot 8:00 long\n{settings}")
    == "{mark}# left out: slot 8:05 long\nslot 8:00 long\n{settings}"
}

test "lines that are traded leave their endings behind, so the last needs none" {
  // To make room at 08:29, the long visit has to go at 08:00, and so do the two before it.
  expect rewritten(
    "slot 8:20 long # 3\r\n{settings} slot 8:05 a # 2\u{2028}slot 8:00 a # 1\rslot 8:29 a"
  ) == "slot 8:00 a # 1\r\n{settings} slot 08:00 a # 2\u{2028}slot 08:00 long # 3\rslot 8:29 a"
}
