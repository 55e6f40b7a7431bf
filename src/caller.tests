// A caller who talks to a Session directly, at 08:00 on Friday 8 January 2027.
import ./command
import ./fixtures { at }
import ./plan
import ./reply { Reply }
import ./session { Session }
import ./timetable { Timetable }
import ./wording

pub data Caller { swiss: Timetable, session: Session = Session() }

// Starts a call, and says the lines, which are separated by bars.
pub fn Caller.new(lines: Str) -> Caller {
  var caller = Caller { swiss: plan.swiss() }
  _ = caller.say(lines)
  caller
}

// Returns the reply to the last of the lines.
pub fn Caller.say(edit self, lines: Str) -> Reply {
  var reply = wording.greeting()
  for line in lines.split('|') {
    reply = @session.respond(@swiss, command.parse(line), at("2027-01-08 08:00"))
  }

  reply
}
