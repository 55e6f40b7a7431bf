// Replies as they go over the wire. As in SMTP, each line begins with a code, which is followed by
// a hyphen on all lines but the last. So a program can follow the dialogue in any language.

pub table Status    | code: Int {
  list              | 210
  details           | 211
  help              | 214
  goodbye           | 221
  which_language    | 300
  which_origin      | 310
  which_destination | 311
  which_time        | 312
  which_station     | 320
  which_train       | 321
  closing           | 421
  nothing_found     | 450
  not_understood    | 500
  not_now           | 503
}

pub data Reply { status: Status, lines: List<Text> } where lines.size > 0

pub fn Reply.encode(self) -> Text {
  var wire = ""
  for index, line in @lines {
    separator = if index == @lines.size - 1 { " " } else { "-" }
    wire.add("{@status.code}{separator}{line}\r\n")
  }

  wire
}

expect Reply { status: :goodbye, lines: ["a", "b"] }.encode() == "221-a\r\n221 b\r\n"
