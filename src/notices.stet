// What the worker announces, a line for each.
import ./requests { Stage }
import ./site { Litres, Name }

pub data Order { number: Size, vessel: Name, litres: Litres }
pub data Share { group: Name, litres: Litres }

// Why a run began. The stage is that of its first vessel.
pub type Cause = planned(Stage) | by_hand

pub type Notice =
  | queued(vessel: Name, room: Litres)
  | joined(vessel: Name, room: Litres)
  | canceled(vessel: Name)
  | parked(vessel: Name)
  | unparked(vessel: Name)
  | paused
  | resumed
  | run_began(run: Size, first: Name, Cause)
  | order(Order)
  | done(Order, delivered: Litres)
  | failed(Order, delivered: Litres)
  | still_under_way(Order)
  | pump_ready
  | run_ended(run: Size, cooling_loss: Litres, List<Share>)

pub Notice is Shown {
  fn text(self) -> Text {
    match self {
      :queued(vessel, room) => "{vessel} is waiting for {room} L"
      :joined(vessel, room) => "{vessel} joins the queue for {room} L"
      :canceled(vessel) => "{vessel} is no longer waiting"
      :parked(vessel) => "{vessel} is parked"
      :unparked(vessel) => "{vessel} is watched again"
      :paused => "paused: the bag is nearly full"
      :resumed => "resumed: the bag has room again"
      :run_began(run, _, :planned(:waiting)) => "run {run} begins: a batch is ready"
      :run_began(run, first, :planned(stage)) => "run {run} begins: {first} is {stage.words}"
      :run_began(run, first, :by_hand) => "run {run} begins: {first} was started by hand"
      :order(order) => "ORDER {order.number}: pump {order.litres} L into {order.vessel}"
      :done(order, delivered) => outcome(order, "is done", delivered)
      :failed(order, delivered) => outcome(order, "failed", delivered)
      :still_under_way(order) => "fill {order.number} of {order.vessel} was ordered before this start, and needs done or failed"
      :pump_ready => "the pump is ready"
      :run_ended(run, loss, shares) => {
        parts = shares.map(share => "{share.group} {share.litres}").join(", ")
        "run {run} ends: its cooling loss of {loss} L goes to {parts}"
      }
    }
  }
}

fn outcome(order: Order, what: Str, delivered: Litres) -> Text {
  "fill {order.number} {what}: {delivered} of {order.litres} L went into {order.vessel}"
}
