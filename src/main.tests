// These tests run the real main on a simulated network and clock.
import tasks
import server/scenarios { checkpoint, send_sigterm, wait, write_bytes }

fn with_server(scenario: fn()) {
  scenarios.run(main, settings: ["--listen", "127.0.0.1:8090"], scenario)
}

// Sends text on the named connection, which stays open, and returns what arrives within a second.
fn send(connection: Str, text: Str) -> Text {
  write_bytes(connection, text, 1s).bytes().utf8_lossy()
}

fn receive(connection: Str) -> Text { send(connection, "") }

test "the server asks for a language until it gets one that it speaks" with scenarios {
  with_server(() => {
    expect receive("a")
      .ends_with("300 Deutsch (de), français (fr), italiano (it), English (en)?\r\n")
    expect send("a", "rm\r\n").starts_with("300")
    expect send("a", "rm, it-CH, de\r\n") == "310 Da dove parte?\r\n"

    reply = write_bytes("a", "fine\r\nBern\r\n", 1s)
    expect reply.bytes() == "221 Buon viaggio!\r\n" and reply.is_closed()
  })
}

// The simulated clock starts on 1 March 2027, just after 10:00 in Switzerland. Trains leave Bern
// for Thun at 10:06 and 10:34.
test "now is the minute in which the caller says it" with scenarios {
  (pause, first) = each((0m, "10:06"), (6m, "10:06"), (7m, "10:34"))
  with_server(() => {
    _ = send("a", "en\nBern\nThun\n")
    wait(pause)
    expect send("a", "now\n").contains("210-1  Mon 2027-03-01  {first} →")
  })
}

test "today begins at midnight in Switzerland, in summer too" with scenarios {
  // These are a minute before and at midnight, on 1 March and on 1 July.
  (later, day) = each(
    (13h + 59m, "Mon 2027-03-01"),
    (14h, "Tue 2027-03-02"),
    (24h * 122 + 12h + 59m, "Thu 2027-07-01"),
    (24h * 122 + 13h, "Fri 2027-07-02"),
  )
  with_server(() => {
    scenarios.move_clock(later)
    expect send("a", "en\nBern\nThun\ntoday 10:00\n").contains("210-1  {day}  10:06 →")
  })
}

// Runs the calls at the same time, in any order. Each sends its pieces of text in turn, and the
// reply to its last piece has to pass `is_right`, which is given the call's position.
fn check_calls_at_once(calls: [List<Text>], is_right: fn(Int, Str) -> Bool) {
  with_server(() => {
    replies = simulate(only: [], () => tasks.map_index(calls.size, index => {
      var reply = ""
      for text in calls[index] { reply = send("caller-{index}", text) }
      reply
    }))

    for index, reply in replies { expect is_right(index, reply) }
  })
}

test "callers who talk at the same time keep their own languages and results" with scenarios {
  headings = ["Genf → Bern", "Coire → Zoug", "Lucerna → Briga"]
  check_calls_at_once(
    [
      ["de\nGinevra\n", "Bern\n2027-03-05 08:00\n", "later\n"],
      ["fr\nChur\n", "Zug\n2027-03-05 08:00\n", "later\n"],
      ["it\nLuzern\n", "Brig\n2027-03-05 08:00\n", "later\n"],
    ],
    (index, reply) => reply.starts_with("210-{headings[index]}\r\n"),
  )
}

test "callers who talk at the same time keep their own wishes" with scenarios {
  wishes = ["via Spiez", "at most 1 change", "5 min margin"]
  check_calls_at_once(
    [
      ["en\nBern\nThun\nvia Spiez\n", "now\n"],
      ["en\nBern\nThun\nchanges 1\n", "now\n"],
      ["en\nBern\nThun\nmargin 5\n", "now\n"],
    ],
    (index, reply) => reply.contains("210-Wishes: {wishes[index]}\r\n"),
  )
}

test "callers who talk at the same time keep their own way back" with scenarios {
  arrivals = ["Thun, Wed 2027-03-03 09:24", "Chur, Wed 2027-03-03 13:52"]
  check_calls_at_once(
    [
      ["en\nBern\nThun\n3.3.2027 09:00\n1\n", "return 17:00\n", "earlier\n"],
      ["en\nGenève\nChur\n3.3.2027 09:00\n1\n", "return 17:00\n", "earlier\n"],
    ],
    (index, reply) => reply.contains("210-The way back, after your arrival: {arrivals[index]}\r\n"),
  )
}

test "a line may arrive in pieces, and bytes that aren't text are just a bad answer"
    with scenarios {
  with_server(() => {
    _ = send("a", "en\n")
    expect write_bytes("a", [0xff, 0, 0x1b, '\n'], 1s).bytes().starts_with("500-")

    name = "Genève\n".bytes
    expect write_bytes("a", name[..4], 1s).bytes() == ""
    expect write_bytes("a", name[4..], 1s).bytes().starts_with("311-Geneva")
  })
}

test "a name from a Latin-1 terminal is put to the caller" with scenarios {
  with_server(() => {
    _ = send("a", "fr\n")
    reply = write_bytes("a", ['B', 0xe2, 'l', 'e', '\n'], 1s).bytes().utf8_lossy()
    expect reply.starts_with("320-1  Bâle CFF\r\n320-2  Bâle Gare badoise\r\n")
  })
}

test "a line that is too long ends the call" with scenarios {
  with_server(() => {
    _ = receive("a")
    expect not write_bytes("a", "x".repeat(512) + "\n", 1s).is_closed()
    reply = write_bytes("a", "x".repeat(513) + "\n", 1s)
    expect reply.bytes().starts_with("421 Zeile zu lang") and reply.is_closed()
  })
}

test "a silent caller has ten minutes" with scenarios {
  with_server(() => {
    _ = receive("a")
    wait(9m)
    expect receive("a") == ""
    wait(1m)
    expect receive("a").starts_with("421 Zeit abgelaufen")
  })
}

test "a shutdown doesn't wait for an idle caller" with scenarios {
  with_server(() => {
    _ = receive("a")
    _ = send("a", "rm\n")
    since = checkpoint()
    send_sigterm()
    expect since.exit_codes() == [0]
    expect checkpoint().at - since.at < 1000
    expect receive("a").starts_with("421 Dienst beendet")
  })
}
