// Pages of results. A page is a stretch of a query's list, found from the edge of the page beside
// it, so the whole list is never worked out.
import ./journey { Journey, Route, can_take }
import ./listing {
  Query, are_neighbors, begins_at, ends_at, fills_backward, fills_forward, is_first, is_last,
  is_listed, is_stretch, is_unbeaten,
}
import ./search { earliest_arrival }
import ./timetable { Timetable }

const page_size = 4

pub type Anchor = leave_from(Int) | arrive_by(Int)

pub fn Anchor.time(self) -> Int {
  match self {
    :leave_from(time) | :arrive_by(time) => time
  }
}

// `anchor` is the moment that the traveler asked for, whichever page they have turned to since.
pub type Results {
  pub readonly query: Query,
  pub readonly anchor: Anchor,
  pub readonly page: List<Journey>,
} where page.size > 0

pub fn Results.last(self) -> read Journey { @page[@page.size - 1] }

// The page has only possible journeys, in order, and leaves none of the list out between them. It's
// short only at an end of the list.
pub spec fn Results.is_sound(self, timetable: Timetable) -> Bool {
  is_stretch(timetable, @query, @page)
    and (fills_forward(timetable, @query, @page) or fills_backward(timetable, @query, @page))
}

// Of the journeys between `start` and `deadline`, returns the one that leaves last.
fn last_between(timetable: Timetable, route: Route, start: Int, deadline: Int) -> Journey? {
  claim if result is some(last) {
    is_unbeaten(timetable, route, last) and last.departure() >= start and last.arrival() <= deadline
  }

  claim every other: Journey {
    if can_take(timetable, route, start, other) and other.arrival() <= deadline {
      result is some(last) and other.departure() <= last.departure()
    }
  }

  first = try earliest_arrival(timetable, route, start)
  if first.arrival() > deadline { return none }

  var in_time = first.departure(), too_late = deadline
  while in_time + 1 < too_late {
    // Leaving at `in_time` still makes the deadline, and leaving at `too_late` doesn't.
    invariant any one: Journey {
      can_take(timetable, route, in_time, one) and one.arrival() <= deadline
    }

    invariant every other: Journey {
      if can_take(timetable, route, start, other) and other.arrival() <= deadline {
        other.departure() < too_late
      }
    }

    middle = in_time + (too_late - in_time) / 2
    if earliest_arrival(timetable, route, middle) is some(found) and found.arrival() <= deadline {
      in_time = found.departure()
    } else {
      too_late = middle
    }
  }

  // Searching from the journey's own departure settles a tie between trains the same way, whichever
  // page the traveler comes from.
  earliest_arrival(timetable, route, in_time)
}

// Of the journeys from `start` on that arrive first, returns the one that leaves last.
fn first_from(timetable: Timetable, route: Route, start: Int) -> Journey? {
  claim if result is some(first) {
    is_unbeaten(timetable, route, first) and first.departure() >= start
  }

  claim every other: Journey {
    if can_take(timetable, route, start, other) {
      result is some(first) and first.arrival() <= other.arrival()
    }
  }

  last_between(timetable, route, start, (try earliest_arrival(timetable, route, start)).arrival())
}

fn page_from(timetable: Timetable, query: Query, start: Int) -> List<Journey> {
  claim is_stretch(timetable, query, result)
  claim begins_at(timetable, query, result, start)
  claim fills_forward(timetable, query, result)
  claim every other: Journey {
    if can_take(timetable, query.route, max(start, query.not_before), other) { result.size > 0 }
  }

  var page = List<Journey>(), cursor = max(start, query.not_before)
  while page.size < page_size {
    invariant if page.size == 0 {
      cursor == max(start, query.not_before)
    } else {
      cursor == page[page.size - 1].departure() + 1 and begins_at(timetable, query, page, start)
    }

    next = first_from(timetable, query.route, cursor) else break
    cursor = next.departure() + 1
    page.push(next)
  }

  page
}

fn page_until(timetable: Timetable, query: Query, deadline: Int) -> List<Journey> {
  claim is_stretch(timetable, query, result)
  claim ends_at(timetable, query, result, deadline)
  claim fills_backward(timetable, query, result)
  claim every other: Journey {
    if can_take(timetable, query.route, query.not_before, other) and other.arrival() <= deadline {
      result.size > 0
    }
  }

  var page = List<Journey>(), cursor = deadline
  while page.size < page_size {
    invariant if page.size == 0 {
      cursor == deadline
    } else {
      cursor == page[0].arrival() - 1 and ends_at(timetable, query, page, deadline)
    }

    previous = last_between(timetable, query.route, query.not_before, cursor) else break
    cursor = previous.arrival() - 1
    page.insert(0, previous)
  }

  page
}

pub spec fn Results.is_page_at(self, timetable: Timetable, query: Query, anchor: Anchor) -> Bool {
  @query == query and @anchor == anchor and @is_sound(timetable) and match anchor {
    :leave_from(start) =>
      begins_at(timetable, query, @page, start) and fills_forward(timetable, query, @page)
    :arrive_by(deadline) =>
      ends_at(timetable, query, @page, deadline) and fills_backward(timetable, query, @page)
  }
}

pub spec fn has_no_connection(timetable: Timetable, query: Query, anchor: Anchor) -> Bool {
  match anchor {
    :leave_from(start) => every other: Journey {
      not can_take(timetable, query.route, max(start, query.not_before), other)
    }
    :arrive_by(deadline) => every other: Journey {
      not can_take(timetable, query.route, query.not_before, other) or other.arrival() > deadline
    }
  }
}

// Returns none if the list has nothing on that side of the anchor.
pub fn Results.find(timetable: Timetable, query: Query, anchor: Anchor) -> Results? {
  claim if result is some(found) { found.is_page_at(timetable, query, anchor) }
  claim if result is none { has_no_connection(timetable, query, anchor) }

  page = match anchor {
    :leave_from(start) => page_from(timetable, query, start)
    :arrive_by(deadline) => page_until(timetable, query, deadline)
  }

  if page.is_empty() { none } else { Results { query, anchor, page } }
}

// This page carries on just where `previous` ends, so no journey is skipped or repeated.
pub spec fn Results.follows(self, timetable: Timetable, previous: Results) -> Bool {
  @query == previous.query
    and @anchor == previous.anchor
    and are_neighbors(timetable, @query, previous.last(), @page[0])
}

pub fn Results.later(self, timetable: Timetable) -> Results? {
  claim if result is some(next) {
    next.follows(timetable, self)
      and next.is_sound(timetable)
      and fills_forward(timetable, @query, next.page)
  }

  claim if result is none { is_last(timetable, @query, @last()) }

  next = try Results.find(timetable, @query, :leave_from(@last().departure() + 1))
  Results { ..next, anchor: @anchor }
}

pub fn Results.earlier(self, timetable: Timetable) -> Results? {
  claim if result is some(previous) {
    previous.query == @query
      and previous.is_sound(timetable)
      and fills_backward(timetable, @query, previous.page)
  }

  claim if @is_sound(timetable) and result is some(previous) { @follows(timetable, previous) }
  claim if @is_sound(timetable) and result is none { is_first(timetable, @query, @page[0]) }
  claim every other: Journey {
    if is_listed(timetable, @query, other) and other.arrival() < @page[0].arrival() {
      result is not none
    }
  }

  previous = try Results.find(timetable, @query, :arrive_by(@page[0].arrival() - 1))
  Results { ..previous, anchor: @anchor }
}

spec fn have_same_times(one: Journey, other: Journey) -> Bool {
  one.departure() == other.departure() and one.arrival() == other.arrival()
}

// Two stretches that end at the same place in the list agree, `steps` journeys before that.
proof fn agree_backward(
  timetable: Timetable,
  query: Query,
  one: [Journey],
  other: [Journey],
  steps: Int,
) {
  require is_stretch(timetable, query, one), is_stretch(timetable, query, other)
  require 0 <= steps < min(one.size, other.size)
  require one[one.size - 1].departure() == other[other.size - 1].departure()
  claim have_same_times(one[one.size - 1 - steps], other[other.size - 1 - steps])

  if steps > 0 { agree_backward(timetable, query, one, other, steps - 1) }
}

// "Later" and then "earlier" comes back to the page that the traveler left.
pub proof fn paging_comes_back(timetable: Timetable, start: Results, next: Results) {
  require start.is_sound(timetable), start.later(timetable) == next
  claim if next.earlier(timetable) returns found {
    found is some(back)
      and back.page.size == start.page.size
      and every i in 0..back.page.size { have_same_times(back.page[i], start.page[i]) }
  }

  // So there is a page before `next`, and it ends where `start` does.
  prove is_listed(timetable, next.query, start.last()) and next.is_sound(timetable)

  if next.earlier(timetable) is some(back) {
    shared = min(back.page.size, start.page.size)
    agree_backward(timetable, start.query, back.page, start.page, shared - 1)
    prove back.page.size == start.page.size
  }
}

// What a sound page means for the traveler: nobody has to change stations, or change trains in less
// than the station requires, even once their margin is used up.
pub proof fn no_change_is_too_short(
  timetable: Timetable,
  results: Results,
  journey: Journey,
  index: Int,
) {
  require results.is_sound(timetable), results.page.has(journey), 1 <= index < journey.legs.size
  claim {
    (off, onto) = (journey.legs[index - 1], journey.legs[index])
    station = timetable.stations[off.to.platform.hall.station]
    wait = (onto.run.start + onto.from.departs)
      - (off.run.start + off.to.arrives)
      - results.query.route.wishes.margin
    onto.from.platform.hall.station == off.to.platform.hall.station
      and wait >= station.change
      and (onto.from.platform.hall == off.to.platform.hall or wait >= station.change + station.walk)
  }
}

// Nobody is sent through more changes than they can manage, or on a route that their ticket doesn't
// cover.
pub proof fn no_wish_is_ignored(timetable: Timetable, results: Results, journey: Journey) {
  require results.is_sound(timetable), results.page.has(journey)
  claim if results.query.route.wishes.changes is some(limit) { journey.legs.size <= limit + 1 }
  claim if results.query.route.wishes.via is some(via) {
    any leg in journey.legs {
      any stop in timetable.lines[leg.line].stops {
        stop.platform.hall.station == via and leg.from.departs < stop.arrives <= leg.to.arrives
      }
    }
  }
}

// For any journey that meets the wishes, the list has one that beats it or has the same times.
pub proof fn wishes_hide_nothing(timetable: Timetable, query: Query, journey: Journey) {
  require can_take(timetable, query.route, query.not_before, journey)
  claim if first_from(timetable, query.route, journey.departure()) returns found {
    found is some(listed)
      and is_listed(timetable, query, listed)
      and listed.departure() >= journey.departure()
      and listed.arrival() <= journey.arrival()
  }
}
