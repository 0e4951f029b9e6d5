// What's known of the tank and the recovery bag, and how large a fill they allow.
import ./obstacles { Obstacle, Shortage, WayOut }
import ./requests { Request }
import ./site { Kind, Litres, Site, gas_per_litre, is_stale }

// `litres` is the last reading, plus the gas of the fills that have ended since.
pub data BagLevel { litres: Size, read_at: Moment, is_paused: Bool }

// Each is none until its first reading.
pub data Supply {
  tank: Litres? = none,
  tank_read_at: Moment? = none,  // An older state.json may have the figure without this.
  bag: BagLevel? = none,
}

pub type Offer = fill(Litres) | blocked(Obstacle)

// The next three state the rules apart from the code. They count in hundredths of a litre, so that
// no rounding can hide anything.
spec fn boiled_hundredths(site: Site, litres: Int, cooling: Int) -> Int {
  cooling * 100 + litres * site.transfer.flash_percent
}

pub spec fn Supply.can_spare(self, site: Site, kind: Kind, litres: Int, cooling: Int) -> Bool {
  kept = if kind is :routine { site.tank.reserve } else { 0 }
  @tank is some(tank)
    and (tank - litres) * 100 - boiled_hundredths(site, litres, cooling) >= kept * 100
}

pub spec fn Supply.can_recover(self, site: Site, litres: Int, cooling: Int, now: Moment) -> Bool {
  @bag is some(bag)
    and bag.read_at <= now
    and now - bag.read_at <= site.bag.reading_lasts.duration()
    and not bag.is_paused
    and bag.litres < site.bag.pause_at
    and bag.litres * 100 + boiled_hundredths(site, litres, cooling) * 750 <= site.bag.capacity * 100
}

pub spec fn Supply.knows_tank(self, site: Site, now: Moment) -> Bool {
  @tank_read_at is some(read_at)
    and read_at <= now
    and now - read_at <= site.tank.reading_lasts.duration()
}

// Whether a vessel may have a fill at all, however much the tank and the bag could take.
spec fn Supply.may_serve(self, site: Site, request: Request, now: Moment) -> Bool {
  not request.is_on_hold(site.runs, now)
    and (request.vessel().kind is :magnet or @knows_tank(site, now))
}

// The flash of the smallest fill is counted as a whole litre.
pub spec fn Supply.allows_a_litre(
  self,
  site: Site,
  request: Request,
  cooling: Int,
  now: Moment,
) -> Bool {
  request.forecast.latest.litres < request.vessel().capacity
    and @can_spare(site, request.vessel().kind, 1, cooling)
    and @can_recover(site, 0, cooling + 1, now)
}

pub spec fn flash_of(site: Site, litres: Int) -> Int {
  (litres * site.transfer.flash_percent + 99) / 100
}

pub spec fn room_in(request: Request) -> Int {
  request.vessel().capacity - request.forecast.latest.litres
}

pub spec fn Supply.allows_whole_fill(
  self,
  site: Site,
  request: Request,
  cooling: Int,
  now: Moment,
) -> Bool {
  room = room_in(request)
  room > 0
    and @may_serve(site, request, now)
    and @can_spare(site, request.vessel().kind, room, cooling)
    and @can_recover(site, 0, cooling + flash_of(site, room), now)
}

// Whether one more litre would be too much for the vessel, the tank or the bag.
pub spec fn Supply.allows_no_more(
  self,
  site: Site,
  request: Request,
  litres: Int,
  cooling: Int,
  now: Moment,
) -> Bool {
  litres == room_in(request)
    or not @can_spare(site, request.vessel().kind, litres + 1, cooling)
    or not @can_recover(site, 0, cooling + flash_of(site, litres + 1), now)
}

// The tank and the bag's reading allow a fill, but the gas of the least that it may get won't fit.
pub spec fn Supply.lacks_only_bag_room(
  self,
  site: Site,
  request: Request,
  cooling: Int,
  now: Moment,
) -> Bool {
  least = if request.forecast.is_urgent_magnet(site.runs, now) { 1 } else { room_in(request) }
  room_in(request) > 0
    and @may_serve(site, request, now)
    and @can_spare(site, request.vessel().kind, least, cooling)
    and @can_recover(site, 0, 0, now)
    and not @can_recover(site, 0, cooling + flash_of(site, least), now)
}

// Whether the tank and the bag could take whole fills of all these vessels, without
// touching the reserve or coming up to a pause.
pub spec fn Supply.allows_all(
  self,
  site: Site,
  waiting: [Request],
  cooling: Int,
  now: Moment,
) -> Bool {
  boiled = cooling + waiting.sum(request => flash_of(site, room_in(request)))
  (every request in waiting { room_in(request) > 0 and @may_serve(site, request, now) })
    and @can_spare(site, :routine, 0, boiled + waiting.sum(request => room_in(request)))
    and @can_recover(site, 0, 0, now)
    and @bag is some(bag)
    and bag.litres + boiled * 750 < site.bag.pause_at
}

pub spec fn Supply.is_after_bag_reading(
  self,
  was: Supply,
  site: Site,
  litres: Int,
  now: Moment,
) -> Bool {
  was_paused = was.bag is some(bag) and bag.is_paused
  @tank == was.tank
    and @tank_read_at == was.tank_read_at
    and @bag is some(bag)
    and bag.litres == litres
    and bag.read_at == now
    and bag.is_paused
      == if was_paused { litres > site.bag.resume_at } else { litres >= site.bag.pause_at }
}

// A fill doesn't make either reading any newer, or end a pause.
pub spec fn Supply.is_after_fill(self, was: Supply, site: Site, litres: Int, cooling: Int) -> Bool {
  boiled = cooling + flash_of(site, litres)
  is_tank_right = match was.tank {
    some(before) => @tank is some(tank) and tank == max(before - litres - boiled, 0)
    none => @tank is none
  }

  is_tank_right and @tank_read_at == was.tank_read_at and match was.bag {
    some(before) => @bag is some(bag)
      and bag.litres == before.litres + boiled * 750
      and bag.read_at == before.read_at
      and bag.is_paused == before.is_paused
    none => @bag is none
  }
}

// A pause lasts until the bag is well down again, so that the pump doesn't start and stop at the
// limit. Only a reading begins one, since an estimate may count a fill's gas twice.
pub fn Supply.read_bag(edit self, site: Site, litres: Litres, now: Moment) {
  claim if litres >= site.bag.pause_at { @is_paused() }
  claim if litres <= site.bag.resume_at { not @is_paused() }
  claim if site.bag.resume_at < litres < site.bag.pause_at {
    @is_paused() == (old self).is_paused()
  }

  is_paused = litres >= site.bag.pause_at or (@is_paused() and litres > site.bag.resume_at)
  @bag = BagLevel { litres, read_at: now, is_paused }
}

pub fn Supply.is_paused(self) -> Bool { @bag is some(bag) and bag.is_paused }

pub fn Supply.is_tank_stale(self, site: Site, now: Moment) -> Bool {
  read_at = @tank_read_at else return true
  is_stale(read_at, site.tank.reading_lasts, now)
}

// Takes a fill out of the tank, and puts its gas in the bag. A reading that came during the fill
// already had some of that, so until the next one this errs on the safe side. It's also why the
// tank can seem to give more than it had.
pub fn Supply.draw(edit self, site: Site, litres: Litres, cooling: Litres) {
  claim @is_after_fill(old self, site, litres, cooling)

  boiled = cooling + site.transfer.flash(litres)
  if @tank is some(tank) { @tank = max(tank - litres - boiled, 0) }
  if edit @bag is some(bag) { bag.litres += boiled * gas_per_litre }
}

// Says how much a vessel may be given now, where `cooling` is what the hose will lose first. A
// vessel gets all that it has room for or nothing, but an urgent magnet gets whatever there is.
pub fn Supply.offer(self, site: Site, request: Request, cooling: Litres, now: Moment) -> Offer {
  claim if result is :fill(litres) {
    0 < litres <= request.vessel().capacity - request.forecast.latest.litres
      and @can_spare(site, request.vessel().kind, litres, cooling)
      and @can_recover(site, litres, cooling, now)
      and @may_serve(site, request, now)
  }

  claim if request.forecast.is_urgent_magnet(site.runs, now)
      and @allows_a_litre(site, request, cooling, now) {
    result is :fill(_)
  }

  claim if @allows_whole_fill(site, request, cooling, now) {
    result is :fill(litres) and litres == room_in(request)
  }

  claim if result is :fill(litres) {
    litres == room_in(request) or request.forecast.is_urgent_magnet(site.runs, now)
  }

  claim if result is :fill(litres) { @allows_no_more(site, request, litres, cooling, now) }
  claim if result == :blocked(:supply(:no_room_in_bag)) {
    @lacks_only_bag_room(site, request, cooling, now)
  }

  claim (result is :blocked(:on_hold(_))) == request.is_on_hold(site.runs, now)

  // A cancel is never advised if it would be refused, and parking only if it would.
  spec would_rejoin = request.forecast.belongs_in_queue(site.runs, now)
  claim if result is :blocked(:reported_full) { not would_rejoin }
  claim if result is :blocked(:on_hold(advised) | :level_too_old(advised)) {
    (advised is :park) == would_rejoin
  }

  if request.is_on_hold(site.runs, now) { return :blocked(:on_hold(way_out(site, request, now))) }

  room = request.forecast.room()
  if room == 0 {
    advised = way_out(site, request, now)
    wants_helium = advised is :park or request.forecast.is_urgent(site.runs, now)
    return :blocked(if wants_helium { :level_too_old(advised) } else { :reported_full })
  }

  least = if request.forecast.is_urgent_magnet(site.runs, now) { 1 } else { room }
  kind = request.vessel().kind
  litres = @largest_fill(site, kind, least, most: room, cooling, now) catch shortage {
    return :blocked(:supply(shortage))
  }

  :fill(litres)
}

fn way_out(site: Site, request: Request, now: Moment) -> WayOut {
  if request.forecast.needs_refill(site.runs, now) { :park } else { :cancel }
}

// Returns the largest fill in that range that the tank and the bag allow, or fails with why none
// is.
pub fn Supply.largest_fill(
  self,
  site: Site,
  kind: Kind,
  least: Litres,
  most: Litres,
  cooling: Litres,
  now: Moment,
) -> Litres {
  tank = @tank else fail Shortage.no_tank_reading
  if kind is :routine and @is_tank_stale(site, now) { fail Shortage.tank_too_old }
  kept = if kind is :routine { site.tank.reserve } else { 0 }
  percent = site.transfer.flash_percent
  tank_allows = (tank - kept - cooling) * 100 / (100 + percent)
  if tank_allows < least {
    fail if kept > 0 { Shortage.reserve } else { Shortage.tank_low }
  }

  bag = @bag else fail Shortage.no_bag_reading
  if is_stale(bag.read_at, site.bag.reading_lasts, now) { fail Shortage.no_bag_reading }
  if bag.is_paused or bag.litres >= site.bag.pause_at { fail Shortage.bag_nearly_full }
  may_flash = (site.bag.capacity - bag.litres) / gas_per_litre - cooling
  if may_flash < 0 { fail Shortage.no_room_in_bag }
  bag_allows = if percent == 0 { most } else { may_flash * 100 / percent }
  if bag_allows < least { fail Shortage.no_room_in_bag }

  min(most, min(tank_allows, bag_allows))
}
