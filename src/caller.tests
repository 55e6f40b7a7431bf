// A caller who talks to a Session directly. Unless a test sets `now`, it's 08:00 on a Friday.
import ./command
import ./fixtures { at }
import ./plan
import ./reply { Reply }
import ./session { Session }
import ./timetable { Timetable }
import ./wording

pub data Caller { swiss: Timetable, session: Session = Session(), now: Text = "2027-01-08 08:00" }

// Starts a call, and says the lines, which are separated by bars.
pub fn Caller.new(lines: Str) -> Caller {
  var caller = Caller { swiss: plan.swiss() }
  _ = caller.say(lines)
  caller
}

// Returns the reply to the last of the lines.
pub fn Caller.say(edit self, lines: Str) -> Reply {
  var reply = wording.greeting()
  for line in lines.split('|') {
    reply = @session.respond(@swiss, command.parse(line), at(@now))
  }

  reply
}

// Returns the day and times of each journey in that reply, as in "Fri 2027-01-08 09:06 → 09:25".
pub fn Caller.offers(edit self, lines: Str) -> List<Text> {
  reply = @say(lines)
  expect reply.status == :list
  reply.lines.filter(line => line[0].is_digit()).map(line => line.words().list()[1..6].join(" "))
}
