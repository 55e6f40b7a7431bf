// A caller who talks to a Session directly. Unless a test sets `now`, it's 08:00 on a Friday.
import ./command
import ./fixtures { at }
import ./plan
import ./reply { Reply }
import ./session { Session }
import ./timetable { Timetable }
import ./wording

pub data Caller { swiss: Timetable, session: Session = Session(), now: Text = "2027-01-08 08:00" }

// Starts a call, and says the lines, which are separated by bars.
pub fn Caller.new(lines: Str) -> Caller {
  var caller = Caller { swiss: plan.swiss() }
  _ = caller.say(lines)
  caller
}

// Returns the reply to the last of the lines.
pub fn Caller.say(edit self, lines: Str) -> Reply {
  var reply = wording.greeting()
  for line in lines.split('|') {
    reply = @session.respond(@swiss, command.parse(line), at(@now))
  }

  reply
}

// Says a line that has to be refused with this code, and has to leave the session as it was.
pub fn Caller.expect_refusal(edit self, line: Str, code: Int) {
  before = copy @session
  expect @say(line).status.code == code and @session == before
}

// A journey as a page lists it, in the words of the caller's language.
pub data Row { weekday: Text, date: Text, departure: Text, arrival: Text }

pub fn Row.times(self) -> Text { "{@departure} → {@arrival}" }

fn read_row(line: Str) -> Row? {
  columns =
    line.split_text("  ").map(column => column.trim()).filter(column => not column.is_empty())
  [_number, day, times, ..] = columns else return none
  (weekday, date) = day.cut(' ')
  (departure, arrival) = times.cut_text(" → ")
  Row { weekday, date: try date, departure, arrival: try arrival }
}

// Returns the journeys on the page that answers the last of the lines.
pub fn Caller.rows(edit self, lines: Str) -> List<Row> {
  reply = @say(lines)
  expect reply.status == :list
  reply.lines.filter(line => line[0].is_digit()).map(line => read_row(line) else panic("not a row"))
}

// Returns the day and times of each of those journeys, as in "Fri 2027-01-08 09:06 → 09:25".
pub fn Caller.offers(edit self, lines: Str) -> List<Text> {
  @rows(lines).map(row => "{row.weekday} {row.date} {row.times()}")
}
