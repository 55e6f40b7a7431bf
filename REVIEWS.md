# Reviews

## 2027-01-08, at 25f5dc2
Each input is a new call after `en`, with one line for each item.

### Bug: "Basel Bahnhof" is taken for Basel Bad Bf without asking
- **Input:** `Bern`, `Basel Bahnhof`, `3.3.2027 09:00`.
- **Right answer:** 320, offering Basel SBB and Basel Bad Bf, as `Basel` does. The words only say "Basel station", so they could mean either. SPEC.md has the server clarify ambiguous names, and rule 5 in NOTES.md says that it never guesses.
- **What it did:** `312-Bern → Basel Bad Bf`, and then 09:05 → 10:19 with a change, to the other side of the city. The direct 09:05 → 10:01 to Basel SBB isn't listed. Only the heading shows which station was taken.
- `via Basel Bahnhof` does the same, and so do the origins `Bahnhof Basel`, `Basel Bf`, `Bâle gare` and `Basilea stazione`. `Bahnhof` alone also picks Basel Bad Bf, even in answer to which Zürich station was meant.

### For the owner to decide
README.md or NOTES.md gives each of these, but they could hurt a traveler.
1. **A new plan's `back` forgets the transfer time, and where the search began.** `Genève`, `Chur`, `3.3.2027 09:00`, `1`, `missed 2 13:35` rightly lists the 14:38 from Zürich HB first. `back`, `3.3.2027 13:35` then offers the 13:38, with 3 minutes for a change that takes 10. `return` from that search goes to Zürich HB, and not to Genève.
2. **A miss on the way out takes the via off the way back.** `Lausanne`, `Luzern`, `via Bienne`, `changes 1`, `3.3.2027 09:00`, `1`, `missed`, `1`, `return 17:00` lists only journeys through Bern that avoid Bienne. The traveler never lifted the via, and their ticket may depend on it.
3. **The way back leaves out a train that the ticket would list.** `Bern`, `Zürich HB`, `3.3.2027 09:00`, `1` arrives at 10:27. `return` and `return 10:30` both begin with the 11:33, and say nothing of the 10:33, which leaves within the 7 minutes' transfer time. This is the first open question in NOTES.md.
4. **The margin doesn't count when turning around, though the page shows it.** `Bern`, `Thun`, `margin 30`, `3.3.2027 09:00`, `1`, `return` offers the 09:36, 12 minutes after the arrival, under "Wishes: 30 min margin".
5. **A round trip can end with no way back.** `Bern`, `Visp`, `via Zermatt`, `3.3.2027 09:00`, `1`, `missed 2`, `back`, `3.3.2027 09:00`, `1`, `missed`, `1`, `return` gets "500 That is where you start", though the caller began in Bern. This is the second open question.

### Tried, with no other bug found
- 1,138 random calls over TCP (28,000 requests, 3,900 of them `return`), compared with a separate model that reads swiss.json. They mixed paging, wishes, misses, returns and language changes, often on the nights when the clocks change and at both ends of the timetable. Every page had the model's times and numbers of changes, and every opened journey had real trains, platforms and transfer times. The slowest reply took 63 ms.
- Station names in odd forms, lists of languages, dates from the year 0 to 9999, and `return` during the questions about a via and a missed train.
- Lines of 510 to 514 bytes, a last line cut short, 800 requests sent at once, and stopping the server during a call.
- 38,000 requests, many of them nonsense, from 16 callers at once. No call was dropped, and another caller's replies stayed the same.
- Not tried: a full server, and the ten-minute timeout.
