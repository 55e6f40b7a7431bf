# Reviews

## 2027-01-08, at 25f5dc2
Each input is a new call after `en`, with one line for each item.

### Bug: "Basel Bahnhof" is taken for Basel Bad Bf without asking
- **Input:** `Bern`, `Basel Bahnhof`, `3.3.2027 09:00`.
- **Right answer:** 320, offering Basel SBB and Basel Bad Bf, as `Basel` does. The words only say "Basel station", so they could mean either. SPEC.md has the server clarify ambiguous names, and rule 5 in NOTES.md says that it never guesses.
- **What it did:** `312-Bern → Basel Bad Bf`, and then 09:05 → 10:19 with a change, to the other side of the city. The direct 09:05 → 10:01 to Basel SBB isn't listed. Only the heading shows which station was taken.
- `via Basel Bahnhof` does the same, and so do the origins `Bahnhof Basel`, `Basel Bf`, `Bâle gare` and `Basilea stazione`. `Bahnhof` alone also picks Basel Bad Bf, even in answer to which Zürich station was meant.

### For the owner to decide
README.md or NOTES.md gives each of these, but they could hurt a traveler.
1. **A new plan's `back` forgets the transfer time, and where the search began.** `Genève`, `Chur`, `3.3.2027 09:00`, `1`, `missed 2 13:35` rightly lists the 14:38 from Zürich HB first. `back`, `3.3.2027 13:35` then offers the 13:38, with 3 minutes for a change that takes 10. `return` from that search goes to Zürich HB, and not to Genève.
2. **A miss on the way out takes the via off the way back.** `Lausanne`, `Luzern`, `via Bienne`, `changes 1`, `3.3.2027 09:00`, `1`, `missed`, `1`, `return 17:00` lists only journeys through Bern that avoid Bienne. The traveler never lifted the via, and their ticket may depend on it.
3. **The way back leaves out a train that the ticket would list.** `Bern`, `Zürich HB`, `3.3.2027 09:00`, `1` arrives at 10:27. `return` and `return 10:30` both begin with the 11:33, and say nothing of the 10:33, which leaves within the 7 minutes' transfer time. This is the first open question in NOTES.md.
4. **The margin doesn't count when turning around, though the page shows it.** `Bern`, `Thun`, `margin 30`, `3.3.2027 09:00`, `1`, `return` offers the 09:36, 12 minutes after the arrival, under "Wishes: 30 min margin".
5. **A round trip can end with no way back.** `Bern`, `Visp`, `via Zermatt`, `3.3.2027 09:00`, `1`, `missed 2`, `back`, `3.3.2027 09:00`, `1`, `missed`, `1`, `return` gets "500 That is where you start", though the caller began in Bern. This is the second open question.

### Tried, with no other bug found
- 1,138 random calls over TCP (28,000 requests, 3,900 of them `return`), compared with a separate model that reads swiss.json. They mixed paging, wishes, misses, returns and language changes, often on the nights when the clocks change and at both ends of the timetable. Every page had the model's times and numbers of changes, and every opened journey had real trains, platforms and transfer times. The slowest reply took 63 ms.
- Station names in odd forms, lists of languages, dates from the year 0 to 9999, and `return` during the questions about a via and a missed train.
- Lines of 510 to 514 bytes, a last line cut short, 800 requests sent at once, and stopping the server during a call.
- 38,000 requests, many of them nonsense, from 16 callers at once. No call was dropped, and another caller's replies stayed the same.
- Not tried: a full server, and the ten-minute timeout.

## 2027-01-08, second review, at f2778da
The code is the same as in the review above, so its bug is still there. Each input is a new call, with one line for each item.

### Bug: "à Genève" is taken for the airport without asking
- **Input:** `fr`, `Berne`, `à Genève`, `3.3.2027 9h`. That's the everyday answer to "Où allez-vous ?".
- **Right answer:** Genève, or 320 with Genève among the choices, as `à Berne`, `de Genève` and `to Geneva` get. The caller named the city and not its airport, and rule 5 in NOTES.md says that the server never guesses.
- **What it did:** `312-Berne → Genève-Aéroport`, and then 09:34 → 11:29. That train reaches Genève at 11:19, so the caller is told to stay aboard past their stop. Only the heading of the list shows which station was taken.
- `a Ginevra` does the same. `à Zurich` and `a Zurigo` pick Zürich's airport, though `Zurigo` alone asks which of three stations was meant. `en Fribourg` and `in Friburgo` pick Freiburg (Breisgau), in Germany.

### Bug: a slip in "Interlaken Ouest" picks the other Interlaken without asking
- **Input:** `fr`, `Berne`, `Interlaken Oest`, `3.3.2027 9h`. That's the French `Ouest` or the Italian `Ovest` with one letter missing.
- **Right answer:** 320, offering Interlaken Ouest, as `Interlaken Ouets` and `Interlaken Ovst` get. No name of either station has a word that begins with "Oest", and NOTES.md says that a misspelled name is always put to the caller.
- **What it did:** `312-Berne → Interlaken Est`, and then 09:34 → 10:28, one stop past the 10:23 at Interlaken Ouest.

### For the owner to decide
README.md or NOTES.md allows each of these, but they could hurt a traveler.
1. **The answer to "which station?" can pick one that wasn't offered.** `de`, `Bern`, `Basel` offers the two Basel stations. `Hauptbahnhof` then gives `312-Bern → Zürich HB`, and so does `main station`. The review above saw this with `Bahnhof`.
2. **A typo that begins a word of another station's name picks that station.** After `en`, `Son` for Sion gives St. Gallen, by the alias "Son Gagl", which the server never shows. `Bel` for Biel gives Bellinzona, and `Bris` for Brig gives Freiburg (Breisgau).
3. **A second miss charges the margin again, to a traveler who has been waiting at the station.** `en`, `Bern`, `Luzern`, `via Zug`, `margin 30`, `3.3.2027 09:00`, `1`, `missed 2` assumes an arrival in Zürich HB at 11:10. `1`, `missed 1` then moves that arrival to 12:10 and lists the 13:10 first. The 12:40 is left out, though it leaves from the same hall as the train just missed.
4. **In the repeated hour, a time alone can offer a train that has gone.** At 02:20 CET on 2027-10-31, `en`, `Olten`, `Basel SBB`, `02:30` lists the 02:40 CEST first, which left 40 minutes before. `now` rightly begins with the 03:40. This was seen through a `Session` with that clock, in a test that isn't committed.

### Tried, with no other bug found
- 57,000 station names: each name and alias with one slip, or after a preposition. The worst of those that picked another station are above. Also Latin-1, decomposed accents, full-width letters and invisible characters, and about 55 odd dates, times and lists of languages.
- The details of 13,464 journeys, between every pair of stations, on a weekday morning, a Friday night and a summer Saturday. None passes a station twice, or changes to the line that it's already on.
- The ten-minute timeout. A caller who never spoke, one with a journey open and one with half a line each got 421 after 600 s. One who typed slowly across the ten minutes stayed on. So did one who answered after 590 s, and their `now` meant the time of that answer.
- A full server, with 64 MB. The 171st caller got 421, and the other 170 all got the same reply after running a long search, a miss and a `return` at once. A hang-up freed a place, and a caller who had never spoken made way for a newcomer.
- 12 callers who each sent 500 heavy searches ahead. All were answered, and an ordinary inquiry beside them took 0.3 s at most.
- `now`, `today` and a time alone, with the clock set to around midnight, to both changes of the clocks and to both ends of the timetable.
