// Plays laboratories, meters and a pump against the station in any order, for the auditor to check.
import random
import ./auditors { Auditor }
import ./fixtures
import ./model_sites { ModelSite, vessel_count }

type Slot = Int where 0 <= it < vessel_count
type Tenths = Int where 0 <= it <= 11
type TankLevel = Int where 0 <= it <= 600
type BagLevel = Int where 0 <= it <= 41

table Gap | length: Duration {
  short   | 5m
  hose    | 15m
  long    | 90m
  day     | 24h
  days    | 100h
  back    | -10m
}

type Step =
  | request(Slot, Tenths)
  | level(Slot, Tenths)
  | fill(Slot)
  | fill_after(Gap, Slot)  // It's heard before the worker has planned anything at the new time.
  | cancel(Slot)
  | park(Slot)
  | unpark(Slot)
  | tank(TankLevel)
  | bag(fortieths: BagLevel)
  | done(Tenths)
  | failed(Tenths)
  | done_again
  | ready
  | restart
  | lose_watches
  | wait(Gap)

fn Auditor.take_step(edit self, step: Step) {
  vessels = copy @model.site.vessels
  match step {
    :request(slot, tenths) => @request(vessels[slot], tenths)
    :level(slot, tenths) => @report_level(vessels[slot], tenths)
    :fill(slot) => @fill(vessels[slot])
    :fill_after(gap, slot) => {
      @wait(gap.length)
      @catch_up()
      @fill(vessels[slot])
    }
    :cancel(slot) => @cancel(vessels[slot])
    :park(slot) => @park(vessels[slot])
    :unpark(slot) => @unpark(vessels[slot])
    :tank(litres) => @read_tank(litres)
    :bag(fortieths) => @read_bag(fortieths)
    :done(tenths) => @confirm(says_done: true, tenths)
    :failed(tenths) => @confirm(says_done: false, tenths)
    :done_again => @confirm_again()
    :ready => @say_ready()
    :restart => @restart()
    :lose_watches => @lose_watches()
    :wait(gap) => @wait(gap.length)
  }

  @end_turn()
}

fn supplied(model: ModelSite) -> Auditor {
  var auditor = Auditor(model)
  for step in [Step.tank(600), :bag(0)] { auditor.take_step(step) }
  auditor
}

fn Auditor.play(edit self, count: Int, edit rng: random.Rng) {
  for _ in 0..count {
    slot = rng.below(vessel_count)
    if not @model.site.watches.is_empty() and rng.below(3) == 0 {
      @take_step(match rng.below(30) {
        0 => :lose_watches
        1 | 2 => :park(slot)
        3..=6 => :unpark(slot)
        else => :level(slot, rng.below(12))
      })
    }

    if @model.site.vessels.find_where(vessel => @model.is_filling(vessel.name)) is some(filling) {
      if rng.below(4) == 0 { @take_step(:level(filling, rng.below(12))) }
    }

    if rng.below(6) == 0 {
      gap = Gap.all[rng.below(Gap.all.size)]
      @take_step(if rng.below(4) == 0 { :fill_after(gap, slot) } else { :fill(slot) })
    }

    @take_step(match rng.below(17) {
      0..=2 => :request(slot, rng.below(12))
      3 => :level(slot, rng.below(12))
      4 => :cancel(slot)
      5 => :tank(rng.below(601))
      6..=8 => :bag(rng.below(42))
      9 | 10 => :done(10)
      11 => :done(rng.below(12))
      12 => :failed(rng.below(12))
      13 => :ready
      14 => :done_again
      15 => :restart
      else => :wait(Gap.all[rng.below(Gap.all.size)])
    })
  }
}

expect model_sites.example().to_site() == fixtures.example()
expect model_sites.unwatched().to_site() == fixtures.unwatched()

test "the rules hold whatever happens" (steps: List<Step>) {
  for model in [model_sites.unwatched(), model_sites.example()] {
    var auditor = supplied(model)
    for step in steps { auditor.take_step(step) }
  }
}

test "the rules hold over a long and busy stretch" {
  var auditor = supplied(model_sites.unwatched()), rng = random.new(1)
  auditor.play(3000, edit rng)
  expect auditor.model.pump.order_count > 100
}

test "the rules hold over a long and busy stretch with watched magnets" {
  var auditor = supplied(model_sites.example()), rng = random.new(1)
  auditor.play(20_000, edit rng)
  expect auditor.model.pump.order_count > 100
    and auditor.tried.joins > 100
    and auditor.tried.withdrawals > 10
  expect auditor.tried.fills_by_hand > 10 and auditor.tried.levels_that_stood > 10
}

test "the rules hold at any site" (seed: u32) {
  var rng = random.new(seed)
  var auditor = supplied(model_sites.generated(edit rng))
  auditor.play(300, edit rng)
}

test "the rules hold at any site that watches vessels" (seed: u32) {
  var rng = random.new(seed), model = model_sites.generated(edit rng)
  model.add_watches(edit rng)
  var auditor = supplied(model)
  auditor.play(300, edit rng)
}
