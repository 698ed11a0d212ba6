// Reads the lines that the crew type.
import ./circle { Length }
import ./geo { Mark, Metres, Position, plain_number }

pub type Order = chain(Length) | anchor(Position?) | from_boat(Length, bearing: F64) | drop
pub type Line = empty | yes | test | order(Order) | unclear(Refusal)

pub table Refusal | words: Str {
  not_an_order    | "the orders are chain, anchor, drop and test"
  bad_chain       | "chain needs a length of over 0 and up to 11,000 metres, to one decimal place"
  bad_anchor      | "anchor needs LAT,LON, or METRES (0 to 11,000) at DEGREES (0 to 360), or later"
  bad_test        | "test takes nothing after it"
  no_change       | "that would change nothing"
  no_fix          | "neither receiver has given a live position in the last 5 s"
  too_far_apart   | "the receivers are too far apart to say where the boat is"
  beyond_a_pole   | "that's beyond the pole"
  nothing_waiting | "no order is waiting to be confirmed"
  too_late        | "that order is over a minute old, so type it again"
}

pub fn read(text: Str) -> Line {
  lower = text.lower_ascii()
  words = lower.words().list()
  match words[..] {
    [] => :empty
    ["yes"] => :yes
    ["test"] => :test
    ["test", ..] => :unclear(:bad_test)
    ["chain", metres] if length(metres) is some(chain) and chain > 0 => :order(:chain(chain))
    ["chain", ..] => :unclear(:bad_chain)
    ["drop"] => :order(:drop)
    ["anchor", metres, "at", degrees] => match (length(metres), plain_number(degrees)) {
      (some(distance), some(bearing)) if bearing <= 360.0 => :order(:from_boat(distance, bearing))
      else => :unclear(:bad_anchor)
    }
    ["anchor", ..] => match Mark.read(words[1..].join(" ")) {
      some(mark) => :order(:anchor(mark.position))
      none => :unclear(:bad_anchor)
    }
    else => :unclear(:not_an_order)
  }
}

fn length(text: Str) -> Length? { Length.of(try Metres.read(text)) }
