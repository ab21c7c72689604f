// The formats that the listeners speak.
import ./backlog { Width }
import ./rules { Kg }
import ./views { Status }

// All of a format's messages have one width, not counting the ending.
pub table Format | width: Width | ending: Str | asks_current: Str | asks_stable: Str {
  ticket         | 18           | "\r\n"      | "W"               | "P"
  display        | 10           | "\r"        | "\u{5}"           | "S"
  stock          | 11           | "\r\n"      | "SI"              | "S"
}

pub type Request = current | stable | unknown

pub fn Format.request(self, word: [u8]) -> Request {
  if word == @asks_current { :current } else if word == @asks_stable { :stable } else { :unknown }
}

pub type Message = status(Status) | no_truck | not_settled | not_recorded | bad_request

table ticket_word(message: Message) -> Str {
  :status(:settled(_))  => "GROSS"
  :status(:moving(_))   => "MOTION"
  :status(:empty(_))    => "EMPTY"
  :status(:unavailable) => "SCALE UNAVAILABLE"
  :no_truck             => "NO TRUCK"
  :not_settled          => "NOT SETTLED"
  :not_recorded         => "NOT RECORDED"
  :bad_request          => "BAD REQUEST"
}

table letter(message: Message) -> Str {
  :status(:settled(_))  => "S"
  :status(:moving(_))   => "M"
  :status(:empty(_))    => "E"
  :status(:unavailable) => "U"
  :no_truck             => "N"
  :not_settled          => "T"
  :not_recorded         => "R"
  :bad_request          => "?"
}

fn Message.weight(self) -> Kg? {
  match self {
    :status(:settled(kg) | :moving(kg) | :empty(kg)) => kg
    :status(:unavailable) | :no_truck | :not_settled | :not_recorded | :bad_request => none
  }
}

pub fn Format.write(self, message: Message) -> Text {
  // Rule 4: this is how a stalled listener's backlog is told apart into messages.
  claim backlog.is_message(result, @width)
  claim result.size == @width + @ending.size and result.ends_with(@ending)

  // Rule 1: only a truck's stable weight is ever sent as one.
  claim (message is :status(:settled(_))) == match self {
    :ticket => result.starts_with("GROSS")
    :display => result.starts_with("\u{2}S")
    :stock => result.starts_with("WS")
  }

  body = match self {
    :ticket => ticket_body(message)
    :display => display_body(message)
    :stock => stock_body(message)
  }

  body + @ending
}

spec fn is_body(text: [u8], width: Int) -> Bool {
  text.size == width and every byte in text { byte < 128 and byte is not '\r' | '\n' }
}

fn ticket_body(message: Message) -> Text {
  claim is_body(result, Format.ticket.width)

  kg = message.weight() else return ticket_word(message).pad_end(Format.ticket.width)
  tonnes = "{if kg < 0 { "-" } else { "" }}{kg.abs() / 1000}.{(kg.abs() % 1000).zero_pad(3)}"
  "{ticket_word(message).pad_end(7)}{tonnes.pad_start(9)} t"
}

fn display_body(message: Message) -> Text {
  claim is_body(result, Format.display.width)

  digits = if message.weight() is some(kg) { "{kg}".pad_start(8) } else { "--------" }
  "\u{2}{letter(message)}{digits}"
}

fn stock_body(message: Message) -> Text {
  claim is_body(result, Format.stock.width)

  kg = message.weight() else return "W{letter(message)},????????"
  "W{letter(message)},{if kg < 0 { "-" } else { "+" }}{kg.abs().zero_pad(7)}"
}
