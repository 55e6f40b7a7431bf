// These tests run the real main on a simulated network and clock.
import server/scenarios { checkpoint, send_sigterm, wait, write_bytes }

fn with_server(scenario: fn()) {
  scenarios.run(main, settings: ["--listen", "127.0.0.1:8090"], scenario)
}

// Sends text on the named connection, which stays open, and returns what arrives within a second.
fn send(connection: Str, text: Str) -> Text {
  write_bytes(connection, text, 1s).bytes().utf8_lossy()
}

fn receive(connection: Str) -> Text { send(connection, "") }

test "the server asks for a language until it gets one that it speaks" with scenarios {
  with_server(() => {
    expect receive("a")
      .ends_with("300 Deutsch (de), français (fr), italiano (it), English (en)?\r\n")
    expect send("a", "rm\r\n").starts_with("300")
    expect send("a", "rm, it-CH, de\r\n") == "310 Da dove parte?\r\n"

    reply = write_bytes("a", "fine\r\nBern\r\n", 1s)
    expect reply.bytes() == "221 Buon viaggio!\r\n" and reply.is_closed()
  })
}

test "a line that is too long ends the call" with scenarios {
  with_server(() => {
    _ = receive("a")
    expect not write_bytes("a", "x".repeat(512) + "\n", 1s).is_closed()
    reply = write_bytes("a", "x".repeat(513) + "\n", 1s)
    expect reply.bytes().starts_with("421 Zeile zu lang") and reply.is_closed()
  })
}

test "a silent caller has ten minutes" with scenarios {
  with_server(() => {
    _ = receive("a")
    wait(9m)
    expect receive("a") == ""
    wait(1m)
    expect receive("a").starts_with("421 Zeit abgelaufen")
  })
}

test "a shutdown doesn't wait for an idle caller" with scenarios {
  with_server(() => {
    _ = receive("a")
    _ = send("a", "rm\n")
    since = checkpoint()
    send_sigterm()
    expect since.exit_codes() == [0]
    expect checkpoint().at - since.at < 1000
    expect receive("a").starts_with("421 Dienst beendet")
  })
}
