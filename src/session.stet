// One caller's language and inquiry, and the reply to each of their lines.
import ./command { Command, Request }
import ./dialogue { Stage }
import ./language { Language, negotiate }
import ./reply { Reply }
import ./swiss_time { Instant }
import ./timetable { Timetable }
import ./wording { Voice }

pub type Session { language: Language? = none, stage: Stage = Stage.first() }

pub fn Session.new() -> Session { Session {} }

spec fn is_outcome(
  voice: Voice,
  before: Stage,
  request: Request,
  now: Instant,
  after: Stage,
  reply: Reply,
) -> Bool {
  next = before.after(voice.timetable, request, now) catch problem {
    return after == before and reply == voice.refusal(problem, before)
  }

  after == next and reply == voice.screen(next)
}

pub fn Session.respond(edit self, timetable: Timetable, command: Command, now: Instant) -> Reply {
  // Whatever the caller says, the journeys that they're shown come from a sound page.
  claim if (old @stage).is_sound(timetable) { @stage.is_sound(timetable) }

  // Changing the language keeps the results, and the caller's place in them.
  claim if command is :language(_) | :unknown_language { @stage == old @stage }
  claim if command is :language(chosen) { @language == chosen }
  claim if command is :language(language) { result == Voice { timetable, language }.screen(@stage) }

  // Asking for help or for a language that we don't speak changes nothing.
  claim if command is :help(_) | :unknown_language { self == old self }

  // A request is carried out on the caller's own stage, and the reply shows how that went.
  claim if command is :request(request) and old @language is some(language) {
    @language == language
      and is_outcome(Voice { timetable, language }, old @stage, request, now, @stage, result)
  }

  match command {
    :language(language) => @switch_to(timetable, language)
    :unknown_language => wording.language_offer(@language)
    :help(asked_in) =>
      Voice { timetable, language: @language else asked_in }.help(@language.map(_ => @stage))
    :quit => wording.farewell(@language)
    :request(request) => @carry_out(timetable, request, now)
  }
}

fn Session.switch_to(edit self, timetable: Timetable, language: Language) -> Reply {
  @language = language
  Voice { timetable, language }.screen(@stage)
}

fn Session.answer_greeting(edit self, timetable: Timetable, request: Request) -> Reply {
  if request is :answer(text) and negotiate(text) is some(language) {
    return @switch_to(timetable, language)
  }

  wording.greeting()
}

fn Session.carry_out(edit self, timetable: Timetable, request: Request, now: Instant) -> Reply {
  language = @language else return @answer_greeting(timetable, request)

  voice = Voice { timetable, language }
  @stage = @stage.after(timetable, request, now) catch problem {
    return voice.refusal(problem, @stage)
  }

  voice.screen(@stage)
}
