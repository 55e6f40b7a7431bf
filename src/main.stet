// inquiry --listen HOST:PORT
//
// A railway inquiry dialogue over TCP, in German, French, Italian and English.

import cli
import net
import tasks
import server/listener
import ./plan
import ./talk

data Options is cli.Cli {
  listen: net.Address,  // where travelers connect
}

// The exit code is 2 for a bad option, and 1 for any other failure.
fn main() {
  Options { listen: address } = cli.read<Options>("inquiry")
  timetable = plan.swiss()
  has_listened = listener.serve(
    address.host,
    address.port,
    talk.options,
    port => Console.line("listening on {address.line_with_port(port)}"),
    connection => talk.handle_connection(edit connection, timetable),
    talk.send_goodbye,
  )
  if not has_listened { tasks.quit(1) }
}
