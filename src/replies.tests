fn Replies.text_in(edit self, line: Str) -> Text? { @accept(line.bytes, "7a")?.utf8_lossy() }

test "a reply that begins its line is accepted, whatever it says" {
  var replies = Replies.new()
  expect replies.text_in("7a OK 01\r") == "OK 01"
  expect replies.text_in("7a O?K") == "O?K"
  expect replies.text_in(each("7b OK", "> 7a OK", "")) is none
}

test "each failed request lets one reply follow other bytes" {
  var replies = Replies.new()
  failures = each(0..3)
  for _ in 0..failures { replies.note_failed_request() }

  // Neither of these uses an exception up.
  expect replies.text_in("7a OK") == "OK"
  expect replies.text_in("request 7a received") is none

  reply = each("OK 01", "ERR no power")
  for _ in 0..failures { expect replies.text_in("6f OK 17a {reply}") == reply }
  expect replies.text_in("6f OK 17a {reply}") is none
}
