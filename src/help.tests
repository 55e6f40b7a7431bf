// Whole calls in which the traveler asks for help.
import ./caller { Caller }
import ./command
import ./language { Language }
import ./wording

test "help keeps the caller's place, and each command that it lists is understood" {
  var caller = Caller("{each(Language.all)}|Bern|Thun|now|2")
  before = caller.say("")
  help = caller.say("?")
  expect help.status == :help and help.lines.last() == before.lines.last()
  expect caller.say("") == before

  for line in help.lines[1..help.lines.size - 1] {
    example = line.cut_text("  ").0
    expect example == "2" or command.parse(example) is not :request(:answer(_)) | :unknown_language
  }
}

test "before a language is chosen, help comes in the language that it's asked in" {
  var caller = Caller("rm")
  expect caller.say("aiuto").lines[0].starts_with("Stazioni e comandi")
  expect caller.say("?").lines.last() == wording.greeting().lines.last()
}
