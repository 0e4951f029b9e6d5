// The lines that laboratories, meters and the pump send, and the reasons for refusing one.
import ./obstacles { Shortage }
import ./site { Litres, Name }

pub type Message =
  | request(vessel: Name, level: Litres)
  | level(vessel: Name, level: Litres)
  | fill(vessel: Name)
  | cancel(vessel: Name)
  | park(vessel: Name)
  | unpark(vessel: Name)
  | tank(Litres)
  | bag(Litres)
  | done(fill: Size, delivered: Litres)
  | failed(fill: Size, delivered: Litres)
  | ready

pub type Refusal =
  | not_a_message
  | cut_off
  | too_long
  | bad_litres
  | unknown_vessel
  | above_capacity
  | already_full
  | being_filled
  | not_waiting
  | would_rejoin
  | not_watched
  | not_under_way
  | not_stopped
  | pump_stopped
  | pump_busy
  | supply(Shortage)

pub Refusal is Shown {
  fn text(self) -> Text {
    match self {
      :not_a_message => "expected request VESSEL LEVEL, level VESSEL LEVEL, fill VESSEL, cancel VESSEL, park VESSEL, unpark VESSEL, tank LITRES, bag LITRES, done FILL LITRES, failed FILL LITRES or ready"
      :cut_off => "it doesn't end with a newline"
      :too_long => "it's longer than 64 KB"
      :bad_litres => "litres must be a whole number from 0 to 1000000000"
      :unknown_vessel => "site.json has no such vessel"
      :above_capacity => "that's more than it can hold"
      :already_full => "that vessel is full"
      :being_filled => "that vessel is being filled"
      :not_waiting => "that vessel isn't waiting"
      :would_rejoin => "that vessel is watched, so park it instead"
      :not_watched => "that vessel isn't watched"
      :not_under_way => "that fill isn't under way"
      :not_stopped => "the pump isn't stopped"
      :pump_stopped => "the pump is stopped"
      :pump_busy => "the pump is busy"
      :supply(shortage) => shortage.words
    }
  }
}

pub fn parse(line: [u8]) -> Message {
  text = line.utf8() else fail Refusal.not_a_message
  match text.words().list() {
    ["request", vessel, level] => :request(parse_name(vessel), parse_litres(level))
    ["level", vessel, level] => :level(parse_name(vessel), parse_litres(level))
    ["fill", vessel] => :fill(parse_name(vessel))
    ["cancel", vessel] => :cancel(parse_name(vessel))
    ["park", vessel] => :park(parse_name(vessel))
    ["unpark", vessel] => :unpark(parse_name(vessel))
    ["tank", litres] => :tank(parse_litres(litres))
    ["bag", litres] => :bag(parse_litres(litres))
    ["done", fill, litres] => :done(parse_fill(fill), parse_litres(litres))
    ["failed", fill, litres] => :failed(parse_fill(fill), parse_litres(litres))
    ["ready"] => :ready
    else => fail Refusal.not_a_message
  }
}

fn parse_name(word: Str) -> Name { Name.of(word) else fail Refusal.unknown_vessel }

fn parse_litres(word: Str) -> Litres {
  number = word.parse_digits(10) else fail Refusal.bad_litres
  Litres.of(number) else fail Refusal.bad_litres
}

fn parse_fill(word: Str) -> Size {
  number = word.parse_digits(10) else fail Refusal.not_under_way
  Size.of(number) else fail Refusal.not_under_way
}
