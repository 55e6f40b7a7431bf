# Notes

## Rules that must always hold
1. Whenever I get off one train and board another, I have the time that the station requires between those two platforms, and my margin. That holds also when I turn around, so the way back never leaves before I've arrived. It holds on any page, after any run of misses, and whatever wishes I then state.
2. I'm only offered trains that run. One that runs past midnight follows the calendar of the day it started.
3. Paging later and then earlier never skips a journey, and never lists one on two pages.
4. Changing the language keeps my results and my place in them.
5. The server never guesses between stations: if a name could mean several, it asks me. A station is taken only if I typed its whole name, or picked it from those that I was offered.
6. Every journey that I'm shown meets all the wishes in force, on any page and after any run of misses.
7. Of the journeys that meet my wishes, none is hidden unless another of them beats it or has the same times, and none that's beaten is listed. So I'm never told that there's no connection when there is one.
8. The first page of a search by arrival never shows an arrival later than the day and time that I asked for.
9. If I came by no train, a new plan hides no journey that a search from my arrival, with the same wishes, would list after the missed train.
10. A refusal leaves my wishes, my results and my open journey as they were.

## Other rules
### The call
- The server takes about 2,700 callers for each GB of memory. When it's full, it turns newcomers away, or hangs up on a caller who has never spoken.
- An empty line repeats the screen, except that it answers "when?" with now.
- A keyword comes before a station's name, so "Neu" starts again. But `missed` or `details` with a value that can't be read is taken as an answer to the question on the screen.
- A wish or `return` that comes too soon gets 503 even if its value is bad.
- While the server asks which via was meant or which train was missed, a refusal leaves that question open. A command such as `later`, a wish or `return` drops the question, and acts on the screen behind it.

### Stations
- Each of a station's names counts by itself for its umlauts. So `Zuerich Flughafen` is taken, and `Zuerich Airport` offers the three Zürich stations, since the English name is Zurich Airport.
- A suggestion for a misspelling may have one slip for every four letters, and two at most. A symbol, a "?" or a byte that isn't UTF-8 counts as a slip, since it may be a garbled letter.
- Spaces and punctuation separate a name's words. The letters of all the words count together. Every "ae", "oe" and "ue" counts as one letter, also for a misspelling, and spaces, punctuation and digits don't count.

### Times
- "Now" is the current minute, so a train that leaves in that minute is still offered.
- A date alone means from 00:00, or from now if it's today, or by 23:59 for an arrival.
- Times are on the 24-hour clock. "12:30 am" and "am Morgen" are refused wherever they stand, since they could be misread.
- The timetable lasts one timetable year, and then needs a new period and new holidays. A date outside it is refused, but its last day's night trains can be found on the morning after, by departure or by arrival. A wish that none of those meets gets 450.
- When the clocks change, a train under way keeps its running times.
  - In the skipped hour, a search's arrival deadline means by 01:59, while a train's start, a departure time or the time in `missed` or `return` moves an hour later.
  - In the repeated hour, a time means the first. The time in `missed` means the second, if the first is before the traveler was due, and so does the time in `return`, if the first is before their arrival. Times in that hour are shown with CEST or CET.

### Missed trains
- `missed` with no number means a direct journey's train, or the only change. With more changes, the server asks, and keeps the last arrival time that was given until the question is answered or dropped. For this, boarding a new plan's first train counts as a change, even if the traveler came by no train.
- `missed` with no time assumes that the traveler arrived just as that train left. A time that they give is read as from an hour before they were due to about 23 hours after. For the first train of a new plan, they were due at the arrival that this plan assumed. If they were due over 11 hours before the train left, it's read as within 12 hours of the train instead.
- A traveler who misses the first train of an ordinary search or of the way back came by no train, and still did if they miss each new plan's first train too. Apart from the time to turn around, boarding then takes no transfer time or walk, so a train that leaves in the minute of their arrival is offered.
- A new plan replaces the results, and its pages name its own arrival, and not the way back. It has only trains that leave after the missed one, however far back the traveler pages. `back` from its list asks for a time from that station, and forgets the missed train.

### Wishes and the way back
- The 450 for `earlier` or `later` also names the wishes in force.
- In a new plan, the origin that can't be the via is the station where the train was missed. A via that is stated there counts from that station on, wherever the traveler has been.
- A via that a new plan dropped doesn't come back on the way back.
- A time that is given after `back` begins a new search from the station that is then shown, so `return` leads there.
- A round trip needs a via, so a destination that is the origin gets 500. A journey that doubles back can change trains at its destination on the way to the via. If that train is missed, the via stays, so the new plan is a round trip, and `via off` gets 500. So does `return`, if the search began as a round trip and has since lost its via.
