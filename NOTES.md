# Notes

## Open questions about the spec
- **What does "earlier" show after "later"?** Here both turn a page, so "earlier" goes back to the page that was just left. It could also mean that the list grows at either end.
- **Which journeys belong in the results?** Here, those that no other journey beats by leaving no earlier and arriving no later. So a slower train is left out even if it needs fewer changes.
- **How long is the timetable valid?** Here for one timetable year, like a real one. It then needs a new period and new holidays.

## Rules that must always hold
1. Every change leaves me the time that the station requires between those two platforms, also when I replan after missing a train.
2. I'm only offered trains that run. One that runs past midnight follows the calendar of the day it started.
3. Paging later and then earlier never skips a journey, and never lists one on two pages.
4. Changing the language keeps my results and my place in them.
5. The server never guesses between stations: if a name could mean several, it asks me.
6. I'm never told that there's no connection when there is one, or sent on a journey that another beats.
