// Decides whether to fill a vessel now, and which.
import ./requests { Request }
import ./site { Litres, Site }
import ./supply { Supply }

// `position` is the request's place in the list that the planner was given.
pub data Choice { position: Size, litres: Litres }

pub type Hose = warm | cold

pub fn Hose.cooling(self, site: Site) -> Litres {
  if self is :warm { site.transfer.cooling_loss } else { 0 }
}

// Whether a vessel that's due, and no later in turn than `request`, is waiting for room in the bag.
pub spec fn is_behind_bag_wait(
  site: Site,
  supply: Supply,
  waiting: [Request],
  request: Request,
  cooling: Int,
  now: Moment,
) -> Bool {
  any ahead in waiting {
    ahead.is_due(site.runs, now)
      and ahead.priority(site.runs, now) <= request.priority(site.runs, now)
      and supply.lacks_only_bag_room(site, ahead, cooling, now)
  }
}

pub spec fn count_not_on_hold(site: Site, waiting: [Request], now: Moment) -> Int {
  waiting.count(request => not request.is_on_hold(site.runs, now))
}

// A cold hose costs nothing to use, so any vessel may have it. A warm one is only cooled for a
// vessel that's due, or for a whole batch.
pub fn choose(site: Site, supply: Supply, waiting: [Request], hose: Hose, now: Moment) -> Choice? {
  claim if result is some(choice) {
    choice.position < waiting.size
      and supply.offer(site, waiting[choice.position], hose.cooling(site), now)
        == :fill(choice.litres)
  }

  // If an urgent magnet can be given anything, then one is filled now.
  claim every request in waiting {
    if request.forecast.is_urgent_magnet(site.runs, now)
        and supply.offer(site, request, hose.cooling(site), now) is :fill(_) {
      result is some(choice) and waiting[choice.position].forecast.is_urgent_magnet(site.runs, now)
    }
  }

  spec cooling = hose.cooling(site)
  claim every request in waiting {
    if (hose is :cold or request.is_due(site.runs, now))
        and supply.allows_whole_fill(site, request, cooling, now) {
      result is not none or is_behind_bag_wait(site, supply, waiting, request, cooling, now)
    }
  }

  // A vessel that can wait never goes ahead of a due one that can be filled.
  claim every request in waiting {
    if result is some(choice) and supply.allows_whole_fill(site, request, cooling, now) {
      chosen = waiting[choice.position]
      (chosen.is_due(site.runs, now) or not request.is_due(site.runs, now))
        and (chosen.forecast.is_urgent(site.runs, now)
          or not request.forecast.is_urgent(site.runs, now))
    }
  }

  spec has_enough = waiting.size >= site.runs.batch_size
  claim if has_enough and supply.allows_all(site, waiting, cooling, now) { result is not none }
  claim if result is some(choice) {
    hose is :cold
      or count_not_on_hold(site, waiting, now) >= site.runs.batch_size
      or waiting[choice.position].is_due(site.runs, now)
  }

  choice = next_in_turn(site, supply, waiting, hose.cooling(site), now) else return none
  is_worth_it = hose is :cold
    or waiting[choice.position].is_due(site.runs, now)
    or has_batch(site, supply, waiting, now)
  if is_worth_it { choice } else { none }
}

// A vessel that can't be filled is passed over, unless it's due and only lacks room in the bag.
// Then those behind it wait too, or they could keep taking the room as it comes free.
fn holds_its_turn(
  site: Site,
  supply: Supply,
  request: Request,
  cooling: Litres,
  now: Moment,
) -> Bool {
  match supply.offer(site, request, cooling, now) {
    :fill(_) => true
    :blocked(obstacle) => obstacle is :supply(:no_room_in_bag) and request.is_due(site.runs, now)
  }
}

fn next_in_turn(
  site: Site,
  supply: Supply,
  waiting: [Request],
  cooling: Litres,
  now: Moment,
) -> Choice? {
  position = try waiting.find_min_by(request => {
    (not holds_its_turn(site, supply, request, cooling, now), request.priority(site.runs, now))
  })

  :fill(litres) = supply.offer(site, waiting[position], cooling, now) else return none
  Choice { position, litres }
}

// Whether enough vessels could be filled back to back, even if the bag didn't drain meanwhile.
fn has_batch(site: Site, supply: Supply, waiting: [Request], now: Moment) -> Bool {
  claim if result {
    count_not_on_hold(site, waiting, now) >= site.runs.batch_size
  }

  claim if waiting.size >= site.runs.batch_size
      and supply.allows_all(site, waiting, site.transfer.cooling_loss, now) {
    result
  }

  var left = copy supply, hose = Hose.warm, count = 0
  line = requests.in_order(waiting, site.runs, now)
  for at, request in line {
    invariant count <= count_not_on_hold(site, line[..at], now) and count < site.runs.batch_size
    invariant if supply.allows_all(site, waiting, site.transfer.cooling_loss, now) {
      count == at and left.allows_all(site, line[at..], hose.cooling(site), now)
    }

    cooling = hose.cooling(site)
    prove if supply.allows_all(site, waiting, site.transfer.cooling_loss, now) {
      left.allows_whole_fill(site, request, cooling, now)
    } by {
      first_of_all(site, left, line[at..], cooling, now)
    }

    if not holds_its_turn(site, left, request, cooling, now) { continue }
    :fill(litres) = left.offer(site, request, cooling, now) else return false
    count += 1
    if count >= site.runs.batch_size { return true }
    left.draw(site, litres, cooling)
    hose = :cold
  }

  false
}

proof fn first_of_all(site: Site, stock: Supply, line: [Request], cooling: Int, now: Moment) {
  require line.size > 0 and cooling >= 0 and stock.allows_all(site, line, cooling, now)
  claim stock.allows_whole_fill(site, line[0], cooling, now)
}
