// Reads the lines that the crew type.
import ./circle { Length }
import ./geo { Mark, Metres, Position }

pub type Order = chain(Length) | anchor(Position?)
pub type Line = empty | yes | order(Order) | unclear(Refusal)

pub table Refusal | words: Str {
  not_an_order    | "the orders are chain and anchor"
  bad_chain       | "chain needs a length of over 0 and up to 11,000 metres, to one decimal place"
  bad_anchor      | "anchor needs LAT,LON or later"
  no_change       | "that would change nothing"
  nothing_waiting | "no order is waiting to be confirmed"
  too_late        | "that order is over a minute old, so type it again"
}

pub fn read(text: Str) -> Line {
  lower = text.lower_ascii()
  words = lower.words().list()
  match words[..] {
    [] => :empty
    ["yes"] => :yes
    ["chain", metres] if length(metres) is some(chain) and chain > 0 => :order(:chain(chain))
    ["chain", ..] => :unclear(:bad_chain)
    ["anchor", ..] => match Mark.read(words[1..].join(" ")) {
      some(mark) => :order(:anchor(mark.position))
      none => :unclear(:bad_anchor)
    }
    else => :unclear(:not_an_order)
  }
}

fn length(text: Str) -> Length? { Length.of(try Metres.read(text)) }
