// Why a vessel can't be filled now, in the words that alarms and the status use.

// Why the tank or the bag doesn't allow a fill.
pub table Shortage | words: Str {
  no_tank_reading  | "the tank has no reading"
  tank_too_old     | "the tank has no recent reading"
  no_bag_reading   | "the bag has no recent reading"
  reserve          | "its fill would draw on the reserve"
  tank_low         | "the tank has too little"
  bag_nearly_full  | "the bag is nearly full"
  no_room_in_bag   | "its gas wouldn't fit in the bag"
}

// How a person can take a vessel out of the queue. One that would only rejoin has to be parked.
pub table WayOut | words: Str {
  cancel         | "cancel"
  park           | "park it"
}

pub type Obstacle =
  | on_hold(WayOut)
  | reported_full
  | level_too_old(WayOut)
  | supply(Shortage)
  | pump_busy
  | pump_stopped
  | turn

pub Obstacle is Shown {
  fn text(self) -> Text {
    match self {
      :on_hold(way_out) => "it got a short fill, so request it again or {way_out.words}"
      :reported_full => "it's reported full, so cancel its request or correct its level"
      :level_too_old(way_out) =>
        "its last level leaves no room, so send a new one or {way_out.words}"
      :supply(shortage) => shortage.words
      :pump_busy => "the pump is busy"
      :pump_stopped => "the pump is stopped"
      :turn => "it's waiting for its turn"
    }
  }
}
