// Tries the built server over real sockets. Its path is in PROGRAM, and a free port in PORT.
import exec
import net
import settings
import unix

fn main() {
  port = settings.port("PORT") else panic("PORT isn't set")
  with_server(port, [], () => {
    check_many_callers(port)
    check_longest_lines(port)
    check_longest_answers(port)

    // Eight trains a day go to Domodossola, on each of the timetable's 364 days.
    check_whole_year(port, ["Brig", "Domodossola", "2026-12-13"], journeys: 8 * 364)

    // The one direct train runs on the 170 days of summer.
    check_whole_year(
      port,
      ["Zermatt", "St. Moritz", "via Chur", "changes 0", "margin 60", "2026-12-13"],
      journeys: 170,
    )

    // The first day's train back has left before the first one arrives.
    check_whole_year(
      port,
      ["Zermatt", "St. Moritz", "via Chur", "changes 0", "2026-12-13", "1", "return"],
      journeys: 169,
    )
  })

  little_memory = exec.EnvVar { name: "STET_MEMORY", value: "64M" }
  with_server(port, [little_memory], () => check_full_server(port))
}

fn with_server<E>(port: net.Port, variables: List<exec.EnvVar>, checks: fn() fails E) {
  program = Env.get("PROGRAM") else panic("PROGRAM isn't set")
  command = exec.any_program(program, ["--listen", "127.0.0.1:{port}"])
  start = exec.Start { output: :pipe, error: :inherit, settings: variables }
  :started(server) = exec.start(command, start) else panic("the server didn't start")
  if Exec.stream(server, :output)?.next() is none { panic("the server didn't start") }

  checks()

  // On Windows, :term is a kill.
  stopped = exec.stop(server, :term, 10s)
  if stopped is not :exited(0) and Process.system() is not :windows {
    panic("the server didn't stop cleanly")
  }
}

type Caller { socket: net.Conn, unread: List<u8> = [] }

fn Caller.new(port: net.Port) -> Caller {
  var caller = Caller { socket: net.connect("127.0.0.1", port) }
  if not caller.reply()[0].starts_with("300") { panic("no greeting") }
  caller
}

fn Caller.reply(edit self) -> List<Text> {
  var lines = List<Text>()
  loop {
    end = @unread.find('\n') else {
      @unread.extend(@socket.next() else panic("the server hung up"))
      continue
    }

    line = @unread[..end].trim_end().utf8_lossy()
    @unread.remove_range(0, end + 1)
    lines.push(line)
    if line[3] == ' ' { return lines }
  }
}

// Says each line in turn, and returns the last reply.
fn Caller.say(edit self, lines: [Str]) -> List<Text> {
  var reply = List<Text>()
  for line in lines {
    @socket.add("{line}\r\n".bytes)
    reply = @reply()
  }

  reply
}

fn check_many_callers(port: net.Port) {
  var callers = List<Caller>(), first_page = List<Text>()
  for _ in 0..200 { callers.push(Caller(port)) }
  for edit caller in callers {
    first_page = caller.say(["en", "Zermatt", "St. Moritz", "2027-07-01"])
  }

  if not first_page[0].starts_with("210") { panic("no results") }

  for caller in callers { caller.socket.add("later\nearlier\n".bytes) }
  for edit caller in callers {
    if caller.reply() == first_page { panic("later didn't turn the page") }
    if caller.reply() != first_page { panic("earlier didn't come back") }
  }
}

fn check_longest_lines(port: net.Port) {
  var caller = Caller(port)

  // After each answer, these are the codes for a bad wish and a bad `return`. 503 is "too soon".
  for (answer, wish_code, return_code) in [
    ("en", "503", "503"),
    ("Bern", "503", "503"),
    ("Chur", "500", "503"),
    ("2027-07-01", "500", "503"),
    ("1", "500", "500"),
  ] {
    _ = caller.say([answer])
    for (line, code) in [
      ("x".repeat(512), "500"),
      ("q ".repeat(256), "500"),
      ("ü".repeat(256), "500"),
      ("language" + " x,".repeat(168), "500"),
      ("via " + "ü".repeat(254), wish_code),
      ("margin " + "9".repeat(505), wish_code),
      ("return" + " 8h".repeat(168), return_code),
    ] {
      if not caller.say([line])[0].starts_with(code) { panic("a long line wasn't refused") }
    }
  }
}

// A line of 512 bytes can fit stations, and answer the question that it raises.
fn check_longest_answers(port: net.Port) {
  var caller = Caller(port)
  _ = caller.say(["en"])
  filler = "q ".repeat(252)
  for _ in 0..2 {
    if caller.say(["{filler}Thun Zug"])[..2] != ["320-1  Thun", "320-2  Zug"] {
      panic("a long line didn't offer its stations")
    }
  }

  if caller.say(["{filler}nach Zug"])[0] != "311-Zug → …" { panic("a long answer wasn't taken") }
}

fn check_whole_year(port: net.Port, inquiry: [Str], journeys: Int) {
  var caller = Caller(port)
  _ = caller.say(["en"])
  _ = caller.say(inquiry)
  for direction in ["later", "earlier"] {
    var seen = Set<Text>(), page = caller.say([""])
    while page[0].starts_with("210") {
      for row in page[1..page.size - 1] {
        if row.starts_with("210-Wishes") or row.starts_with("210-The way back") { continue }
        if not seen.add(row["210-1".size..]) { panic("a journey was listed twice") }
      }

      page = caller.say([direction])
    }

    if seen.size != journeys { panic("a journey was skipped") }
  }
}

// A newcomer is turned away before memory runs out for those who are already talking.
fn check_full_server(port: net.Port) {
  var callers = List<Caller>()
  loop {
    var caller = Caller { socket: net.connect("127.0.0.1", port) }
    if caller.reply() == ["421 Überlastet / Surchargé / Sovraccarico / Too busy"] { break }
    _ = caller.say(["en"])
    callers.push(caller)
    if callers.size > 2000 { panic("the server is never full") }
  }

  if callers.size < 100 { panic("the server is full too soon") }
  for edit caller in callers {
    reply = caller.say(["Zermatt", "St. Moritz", "2027-07-01", "1"])
    if not reply[0].starts_with("211") { panic("no details") }
  }

  // A via at the far end of the country makes for the largest search and the longest details.
  for edit caller in callers {
    reply = caller.say(["margin 60", "via Freiburg im Breisgau"])
    if not reply[0].starts_with("210") { panic("no results") }
  }

  // Lines that are sent ahead take the most memory, since their replies are held back.
  for caller in callers { caller.socket.add("1\n".repeat(100).bytes) }
  for edit caller in callers {
    for _ in 0..100 {
      if not caller.reply()[0].starts_with("211") { panic("no details") }
    }
  }

  for edit caller in callers {
    if not caller.say(["return"])[0].starts_with("210") { panic("no way back") }
  }
}
