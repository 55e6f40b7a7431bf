// Whole calls in which the traveler states wishes.
import ./caller { Caller }

// Returns the wishes that the reply to the last of the lines shows, in English.
fn wishes_after(edit caller: Caller, lines: Str) -> Text? {
  reply = caller.say(lines)
  expect reply.status.code < 400
  (try reply.lines.first_where(line => line.starts_with("Wishes: "))).trim_prefix("Wishes: ")
}

test "a limit on changes lists slower journeys, and one that can't be met is refused" {
  var caller = Caller("en|Montreux|Basel SBB")
  fastest = caller.say("3.3.2027 18:00")
  expect fastest.lines[1].contains("18:49 → 21:56") and fastest.lines[1].contains("2 changes")
  expect caller.offers("changes 1") == [
    "Wed 2027-03-03 18:12 → 22:01",
    "Wed 2027-03-03 19:12 → 23:01",
    "Wed 2027-03-03 23:12 → 08:01+1",
    "Thu 2027-03-04 06:12 → 10:01",
  ]

  limited = caller.say("")
  expect limited.lines[1] == "Wishes: at most 1 change"
  expect limited.lines[2..6].all(line => line.contains(" 1 change "))
  expect caller.say("changes 0")
    .encode()
    .starts_with("450-There is no connection that meets these wishes: at most 0 changes. ")
  expect caller.say("") == limited
  expect caller.say("cambi no") == fastest
}

test "a margin holds for a search by departure or by arrival" {
  var caller = Caller("en|Genève|Chur|3.3.2027 09:00")
  expect caller.offers("margin 1")[0] == "Wed 2027-03-03 09:41 → 13:52"
  expect caller.offers("margin 2")[0] == "Wed 2027-03-03 09:41 → 14:52"
  expect caller.offers("back|arrive 3.3.2027 15:00")[3] == "Wed 2027-03-03 09:41 → 14:52"
  expect caller.offers("margin 0")[3] == "Wed 2027-03-03 10:41 → 14:52"
  expect wishes_after(edit caller, "") is none
}

test "after a miss, the margin comes before the first train only if a train brought the traveler" {
  var caller = Caller("en|Genève|Chur|margin 10|3.3.2027 09:00")
  expect caller.say("1").encode().contains("dep.  13:38  Zurich Main Station")

  (clock, first) = each(("14:18", "14:38"), ("14:19", "15:38"))
  expect caller.offers("missed 2 {clock}")[0].starts_with("Wed 2027-03-03 {first}")
  expect caller.offers("new|Bern|Thun|3.3.2027 09:00|1|missed 09:30")[0]
    == "Wed 2027-03-03 09:34 → 09:52"
  expect wishes_after(edit caller, "") == "10 min margin"
}

test "the only direct train is found, though it's months away" {
  var caller = Caller("en|Bern|Thun|via Spiez|3.3.2027 09:00|new|Zermatt|St. Moritz|changes 0")
  expect caller.offers("3.3.2027 08:00")[0] == "Sat 2027-05-08 08:52 → 16:37"
  expect caller.say("earlier").lines[0]
    == "There is no earlier journey that meets these wishes: at most 0 changes."
}

test "a wish shows the first page of the same moment, from any screen and however late" {
  when = each("now", "09:00", "tomorrow", "arrive 18:00")
  var caller = Caller("en|Bern|St. Moritz|{when}"), early = Caller("en|Bern|St. Moritz|margin 5")
  _ = caller.say(each("later|later", "earlier|2", "1|missed"))
  caller.now = "2027-01-09 23:00"
  expect caller.say("margin 5") == early.say(when)
}

test "the limit and the margin last for the call, and a new value replaces the old" {
  var caller = Caller("en|Bern|Chur|changes 3|margin 5|changes 9|margin 60")
  steps = each("now|later|1", "now|back", "back|Basel|back|back|Zug|Basel|1", "now|new|Bern|Thun")
  expect wishes_after(edit caller, steps) == "at most 9 changes, 60 min margin"
}

test "a wish that none of the last night's trains meets is refused, and named" {
  var caller = Caller("en|Thun|Olten|arrive 2027-12-12 02:14")
  expect caller.say("changes 0")
    .encode()
    .starts_with(
      "450-On that day, there is no arrival by then that meets these wishes: at most 0 changes. "
    )
}

test "a wish comes too soon until both stations are known" {
  var caller = Caller(each("en", "en|Bern", "en|Bern|Basel", "en|Bern|Thun|back"))
  for line in ["margin 5", "changes off", "changes x", "via Olten", "via Basel", "via"] {
    caller.expect_refusal(line, 503)
  }
}

test "a missing or bad value is refused, and changes nothing" {
  var caller = Caller(each("en|Bern|Thun", "en|Bern|Thun|margin 5|now|later|2"))
  for line in [
    "changes",
    "changes 10",
    "changes -1",
    "changes 1 2",
    "margin",
    "margin 61",
    "margin -1",
    "margin x",
    "margin 1 h",
    "via",
    "via Xyzzy",
    "via Berna",
    "via Thun",
    "via 1",
    "margin 99999999999999999999",
  ] {
    caller.expect_refusal(line, 500)
  }
}

test "a via is looked up like any station, and kept in another language" {
  var caller = Caller("en|Lausanne|Zürich HB")
  expect caller.say("via Bienne").status.code == 312
  expect caller.offers("3.3.2027 09:00")[0] == "Wed 2027-03-03 09:15 → 11:33"
  expect caller.say("").lines[2].ends_with(" IC 5") and caller.say("").lines[2].contains("direct")

  details = caller.say("1")
  expect details.lines[4].starts_with("   arr.  10:15  Biel/Bienne ")
  expect details.lines[5].starts_with("   dep.  10:18  Biel/Bienne ")
  expect caller.say("via Freiburg")
    .encode()
    .starts_with("320-1  Freiburg (Breisgau)\r\n320-2  Fribourg/Freiburg\r\n320 Which station")
  expect caller.say("back") == details

  rows = caller.rows("via Freiburg|{each("2", "Friburgo", "Basel|Freiburg|2")}")
  expect caller.offers("")[0] == "Wed 2027-03-03 09:20 → 11:27"
  expect caller.say("").lines[2].ends_with("direct  IC 1")

  italian = caller.say("language it").lines
  expect italian[1] == "Preferenze: via Friburgo"
  for index, row in rows { expect italian[index + 2].contains(row.times()) }
}

test "the question about a via stays through refusals, and back returns to the screen behind it" {
  screen = each("margin 1", "now|later", "now|2", "now|1|missed 12:55", "now|1|missed 1")
  var caller = Caller("en|Bern|St. Moritz|changes 2|via Chur|{screen}")
  before = copy caller.session
  question = caller.say("via Basel|Freiburg")
  for answer in ["3", "0", "Xyzzy", "Bern", "changes x"] {
    expect caller.say(answer).status.code == 500
  }

  if screen != "margin 1" { expect caller.say("1").status.code == 450 }
  expect caller.say("?|language fr|language en|") == question
  _ = caller.say("back")
  expect caller.session == before
}

test "a command drops the question about a via, and acts on the screen behind it" {
  var asked = Caller("en|Bern|Chur|now|1|via Basel"), plain = Caller("en|Bern|Chur|now|1")
  line = each("later", "details 2", "missed", "margin 5", "via Olten", "via Zürich", "new")
  expect asked.say(line) == plain.say(line) and asked.session == plain.session
}

test "wishes hold in any mix, and only the via is forgotten with the stations" {
  var caller = Caller("en|Genève|Luzern|über Neuenburg")
  expect caller.offers("3.3.2027 09:00")[0] == "Wed 2027-03-03 09:07 → 13:01"
  expect caller.say("").lines[2].contains("3 changes")
  expect caller.offers("changes 2")[0] == "Wed 2027-03-03 09:07 → 13:06"
  expect caller.offers("margin 25") == [
    "Wed 2027-03-03 09:41 → 14:53",
    "Wed 2027-03-03 10:41 → 15:06",
    "Wed 2027-03-03 11:41 → 16:53",
    "Wed 2027-03-03 12:41 → 17:06",
  ]

  refusal = caller.say("changes 1")
  expect refusal.status.code == 450
  expect refusal.lines[0].contains("via Neuchâtel, at most 1 change, 25 min margin.")
  expect wishes_after(edit caller, "back") == "via Neuchâtel, at most 2 changes, 25 min margin"
  expect wishes_after(edit caller, each("now|new|Bern|Thun", "back|Luzern"))
    == "at most 2 changes, 25 min margin"
}

test "a new plan keeps the via until the traveler has been there" {
  var caller = Caller("en|Genève|Chur|via Neuchâtel")
  expect caller.offers("3.3.2027 09:00")[0] == "Wed 2027-03-03 09:07 → 14:52"

  var past_via = copy caller
  expect past_via.offers("1|missed 3")[0] == "Wed 2027-03-03 14:38 → 15:52"
  expect past_via.say("").lines[0] == "Zurich Main Station → Chur"
  expect past_via.say("").lines[2].contains("direct")
  expect wishes_after(edit past_via, "") is none

  expect caller.offers("1|missed 2")[0] == "Wed 2027-03-03 11:15 → 15:52"
  heading = copy caller.say("").lines[..3]
  expect heading[0] == "Lausanne → Chur" and heading[2] == "Wishes: via Neuchâtel"
  expect caller.offers("via off")[0] == "Wed 2027-03-03 10:20 → 13:52"
  expect caller.say("").lines[..2] == heading[..2]
  expect caller.say("earlier").status.code == 450
}

test "a journey may ride through its destination, and a change at the via meets it" {
  var caller = Caller("en|Bern|Thun|via Spiez")
  expect caller.offers("3.3.2027 09:00")[0] == "Wed 2027-03-03 09:06 → 10:04"
  expect caller.say("1|missed").lines[0] == "Spiez → Thun"
  expect wishes_after(edit caller, "") is none
}

test "after a miss at the destination, the round trip to the via can't lose its via" {
  var caller = Caller("en|Brig|Visp|via Zermatt|3.3.2027 09:00|1")
  expect caller.say("missed 2").lines[0] == "Visp → Visp"
  expect caller.say("via off").encode().starts_with("500-Without the via, you're already at")
  expect wishes_after(edit caller, "margin 5") == "via Zermatt, 5 min margin"
}

test "details show the wishes, the stop at the via, and the margin apart from the transfer" {
  var caller = Caller("en|Genf|Basel SBB|via Bern|changes 1|margin 20|23:30")
  expect caller.say("1").lines == [
    "Geneva → Basel SBB, Fri 2027-01-08, 3 h 35 min, 1 change",
    "Wishes: via Bern, at most 1 change, 20 min margin",
    "1  IRN 1, train 9001, towards Zurich Main Station",
    "   dep.  23:35    Geneva     platform 4",
    "   arr.  01:34+1  Bern       platform 2   (stay aboard)",
    "   dep.  01:42+1  Bern       platform 2",
    "   arr.  02:14+1  Olten      platform 7",
    "   Change: 26 min wait, including 5 min for the transfer and 20 min margin",
    "2  IRN 3, train 9035, towards Basel SBB",
    "   dep.  02:40+1  Olten      platform 11",
    "   arr.  03:10+1  Basel SBB  platform 11",
    "missed [number] [arrival time] | return [time] | back | new | quit",
  ]
}

test "details add no stop where the traveler changes at the via" {
  var caller = Caller("en|Bern|Thun|via Spiez|now")
  expect caller.say("1").lines.count(line => line.contains("  Spiez ")) == 2
}

test "the question about a via stays through commands that come too soon, until another wish" {
  var caller = Caller("en|Bern|Thun|via Basel")
  question = "Which station do you mean? (number or name)"
  for line in ["later", "return"] {
    refusal = caller.say(line)
    expect refusal.status.code == 503 and refusal.lines.last() == question
  }

  expect caller.say("").lines == ["1  Basel SBB", "2  Basel Bad Bf", question]

  asked = caller.say("margin 5")
  expect asked.status.code == 312 and asked.lines[1] == "Wishes: 5 min margin"
}
