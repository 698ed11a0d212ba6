// Reads the lines that the crew type.

pub type Line = empty | unclear(Refusal)

pub table Refusal | words: Str {
  not_an_order    | "that isn't an order"
}

pub fn read(text: Str) -> Line {
  if text.is_blank() { :empty } else { :unclear(:not_an_order) }
}
