// Handles one connection: it reads each line, and sends the reply.
import net
import tasks
import server/listener
import ./command
import ./reply { Reply }
import ./session { Session }
import ./swiss_time
import ./timetable { Timetable }
import ./wording

const max_line_size = 512

pub const options: listener.Options = listener.Options {
  idle_timeout: 10m,  // The caller is a person, who needs time to read.
  shutdown_timeout: 4s,
  files_per_connection: 0,
  memory_per_connection: 192 << 10,  // A caller takes about 70 KB, or 170 with full buffers.
  limits: tasks.Limits { cpu: :per_slice(10s), memory: 1 << 20 },
}

pub fn handle_connection(edit connection: listener.Connection, timetable: Timetable) {
  // "Now" is what the clock last said.
  claim before Session.respond(now: given) {
    last Clock.now returned moment and given == swiss_time.instant_of(moment)
  }

  var session = Session()
  connection.send(wording.greeting().encode())

  // A line that makes no sense doesn't end the call, since people mistype and nothing here is
  // private.
  loop {
    connection.mark_idle()  // A shutdown doesn't wait for a connection that is between requests.
    line = connection.read_line(max_line_size).utf8_lossy()
    reply = session.respond(timetable, command.parse(line), swiss_time.instant_of(Clock.now()))
    connection.send(reply.encode())
    if reply.status == :goodbye { return }
  }
}

// The session and its language are gone by now, so these messages are in all four.
pub fn send_goodbye(socket: net.Conn, reason: listener.EndReason) {
  message = match reason {
    :full => "Überlastet / Surchargé / Sovraccarico / Too busy"
    :idle => "Zeit abgelaufen / Délai dépassé / Tempo scaduto / Timed out"
    :too_long => "Zeile zu lang / Ligne trop longue / Riga troppo lunga / Line too long"
    :draining => "Dienst beendet / Service arrêté / Servizio terminato / Shutting down"
    :stopped(_) | :closed | :aborted => return
  }

  _ = Net.write(socket, Reply { status: :closing, lines: [message] }.encode())
}
