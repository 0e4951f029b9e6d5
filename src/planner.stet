// Decides whether to fill a vessel now, and which.
import ./requests { Request }
import ./site { Litres, Site }
import ./supply { Supply }

// `position` is the request's place in the list that the planner was given.
pub data Choice { position: Size, litres: Litres }

pub type Hose = warm | cold

pub fn Hose.cooling(self, site: Site) -> Litres {
  if self is :warm { site.transfer.cooling_loss } else { 0 }
}

// A cold hose costs nothing to use, so any vessel may have it. A warm one is only cooled for a
// vessel that's due, or for a whole batch.
pub fn choose(site: Site, supply: Supply, waiting: [Request], hose: Hose, now: Moment) -> Choice? {
  claim if result is some(choice) {
    choice.position < waiting.size
      and supply.offer(site, waiting[choice.position], hose.cooling(site), now)
        == :fill(choice.litres)
  }

  // If an urgent magnet can be given anything, then one is filled now.
  claim every request in waiting {
    if request.is_urgent_magnet(site.runs, now)
        and supply.offer(site, request, hose.cooling(site), now) is :fill(_) {
      result is some(choice) and waiting[choice.position].is_urgent_magnet(site.runs, now)
    }
  }

  choice = next_in_turn(site, supply, waiting, hose.cooling(site), now) else return none
  is_worth_it = hose is :cold
    or waiting[choice.position].is_due(site.runs, now)
    or has_batch(site, supply, waiting, now)
  if is_worth_it { choice } else { none }
}

// A vessel that can't be filled is passed over, unless it's due and only lacks room in the bag.
// Then those behind it wait too, or they could keep taking the room as it comes free.
fn holds_its_turn(
  site: Site,
  supply: Supply,
  request: Request,
  cooling: Litres,
  now: Moment,
) -> Bool {
  match supply.offer(site, request, cooling, now) {
    :fill(_) => true
    :held(hold) => hold is :no_room_in_bag and request.is_due(site.runs, now)
  }
}

fn next_in_turn(
  site: Site,
  supply: Supply,
  waiting: [Request],
  cooling: Litres,
  now: Moment,
) -> Choice? {
  position = try waiting.find_min_by(request => {
    (not holds_its_turn(site, supply, request, cooling, now), request.priority(site.runs, now))
  })

  :fill(litres) = supply.offer(site, waiting[position], cooling, now) else return none
  Choice { position, litres }
}

// Whether enough vessels could be filled back to back, even if the bag didn't drain meanwhile.
fn has_batch(site: Site, supply: Supply, waiting: [Request], now: Moment) -> Bool {
  var left = copy supply, hose = Hose.warm, count = 0
  for request in requests.in_order(waiting, site.runs, now) {
    cooling = hose.cooling(site)
    if not holds_its_turn(site, left, request, cooling, now) { continue }
    :fill(litres) = left.offer(site, request, cooling, now) else return false
    count += 1
    if count >= site.runs.batch_size { return true }
    left.draw(site, litres, cooling)
    hose = :cold
  }

  false
}
