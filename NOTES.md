# Notes

## Open questions about the spec
- Should `ue` stand for an umlaut that only another of the station's names has? The ticket allows it "only where the station's name has one". For now each name counts by itself, so `Zuerich Flughafen` is taken, and `Zuerich Airport` offers the three Zürich stations, since the English name is Zurich Airport.

## Rules that must always hold
1. Whenever I get off one train and board another, I have the time that the station requires between those two platforms, and my margin. That holds also when I turn around, on any page and after any run of misses.
2. I'm only offered trains that run. One that runs past midnight follows the calendar of the day it started.
3. Paging later and then earlier never skips a journey, and never lists one on two pages.
4. Changing the language keeps my results and my place in them.
5. The server never guesses between stations: if a name could mean several, it asks me. A station is taken only if I typed its whole name, or picked it from those that I was offered.
6. I'm never told that there's no connection when one meets my wishes, or sent on a journey that's beaten by another that meets them.
7. The first page of a search by arrival never shows an arrival later than the day and time that I asked for.
8. If I came by no train, a new plan hides no journey that a search from my arrival, with the same wishes, would list after the missed train.
9. Every journey that I'm shown meets all the wishes in force, on any page and after any run of misses.
10. Wishes hide no journey that meets them, unless another that meets them beats it or has the same times.
11. A refusal leaves my wishes, my results and my open journey as they were.
12. The way back never leaves before I've arrived, on any page and whatever wishes I then state.

## Other rules
- The server takes about 2,700 callers for each GB of memory. When it's full, it turns newcomers away, or hangs up on a caller who has never spoken.
- A page has four journeys, numbered from 1, or fewer at either end of the list. Of journeys with the same times, it shows one with the fewest changes.
- "Earlier" and "later" each turn a page, so "earlier" goes back to the page that "later" left.
- Of the journeys that meet the wishes, the results have those that no other beats by leaving no earlier and arriving no later. So a slower one is left out even if it has fewer changes.
- A whole name wins over a longer one, so "Genf" is Genève and not its airport. A suggestion for a misspelling may have one slip for every four letters, and two at most.
- Text with fewer than three letters in all never picks a station. Those that it fits are offered, even if there's only one. Every "ae", "oe" and "ue" counts as one letter, also for a misspelling, and spaces, punctuation and digits don't count. A keyword comes before a name, so "Neu" starts again.
- Spaces and punctuation separate a name's words. A symbol, a "?" or a byte that isn't UTF-8 counts as a slip, since it may be a garbled letter.
- "Now" is the current minute, so a train that leaves in that minute is still offered.
- A date alone means from 00:00, or from now if it's today, or by 23:59 for an arrival.
- Times are on the 24-hour clock. "12:30 am" and "am Morgen" are refused wherever they stand, since they could be misread.
- An empty line repeats the screen, except that it answers "when?" with now.
- The timetable lasts one timetable year. It then needs a new period and new holidays.
- A date outside the timetable is refused, but its last day's night trains can be found on the morning after, by departure or by arrival. A wish that none of those meets gets 450.
- `missed` with no number means a direct journey's train, or the only change. With more changes, the server asks. For this, boarding a new plan's first train counts as a change, even if the traveler came by no train.
- `missed` with no time assumes that the traveler arrived just as that train left. A time that they give is read as from an hour before they were due to about 23 hours after. For the first train of a new plan, they were due at the arrival that this plan assumed. If they were due over 11 hours before the train left, it's read as within 12 hours of the train instead.
- A traveler who misses the first train of an ordinary search came by no train, and still did if they miss each new plan's first train too. Boarding then takes no transfer time or walk, so a train that leaves in the minute of their arrival is offered. One whom a train brought has the full transfer time, however many trains they miss there.
- While the server asks which train was missed, it keeps the last arrival time that was given.
- A new plan replaces the results. It has only trains that leave after the missed one, however far back the traveler pages. `back` from its list asks for a time from that station, and forgets the missed train.
- A journey that doubles back can change trains at its destination on the way to the via. If that train is missed, the via stays, so the new plan is a round trip. `via off` then gets 500.
- Before a language is chosen, a wish or `return` gets the greeting again, as every other command does there.
- Before both stations are known, a wish gets 503 even if its value is bad. So does `return` with no journey open.
- While the server asks which via was meant, a refusal leaves that question open. Another wish, or a command such as `later`, drops the question and acts on the screen behind it.
- A wish while the server asks which train was missed drops that question, and searches again.
- In a new plan, the origin that can't be the via is the station where the train was missed. A via that is stated there counts from that station on, wherever the traveler has been.
- The 450 for `earlier` or `later` also names the wishes in force.
- `return` goes back to where the search began, however many trains were missed since. A time that is given after `back` begins a new search, from the station that is then shown.
- `return` keeps the wishes in force, except for a via that is now the destination. A via that a new plan dropped doesn't come back.
- `return` gets 500 if the search began as a round trip and has since lost its via, as any search from a station to itself does.
- A traveler who misses the way back's first train counts as having come by no train, apart from the time to turn around. A new plan's pages name its own arrival, and not the way back.
- `return` while the server asks which train was missed drops that question and any time given for it, unless it's refused.
- When the clocks change, a train under way keeps its running times. In the skipped hour, a search's arrival deadline means by 01:59, while a train's start, a departure time or the time in `missed` or `return` moves an hour later. In the repeated hour, a time means the first. The time in `missed` means the second, if the first is before the traveler was due, and so does the time in `return`, if the first is before their arrival. Times in that hour are shown with CEST or CET.
