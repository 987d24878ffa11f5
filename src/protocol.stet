// Reads requests. A datagram holds one line of words, which begins with a number for its reply to
// repeat, and the caller's token.
import time
import ./position { Height, Position, SlatAngle }

pub const max_request_size = 1_024

// A token this long can't be guessed. It also makes a request longer than the refusal that a
// stranger gets, so a forged address can't be used to flood anyone, and a reply is never taken for
// a request.
pub const min_token_size = 16

// A longer token leaves no room for the shortest request.
pub const max_token_size = max_request_size - "0  poll *".size

pub type Number = Int where it >= 0
pub data Envelope { number: Number, token: Str, words: List<Str> }

// `*` stands for the whole facade.
pub type Target = blind(name: Text) | facade

pub type Action = move(Position) | alarm | lock | withdraw
pub data Write { number: Number, target: Target, action: Action }
pub type Request = poll(Target) | sun(blind: Text, at: Moment?) | write(Write)

// `last` is the number of the caller's last write.
pub type Refusal =
  | bad_token
  | bad_request
  | no_such_blind
  | not_allowed
  | full
  | stale(last: Number)
  | too_far_ahead(last: Number)

pub fn Refusal.words(self) -> Text {
  match self {
    :bad_token => "bad_token"
    :bad_request => "bad_request"
    :no_such_blind => "no_such_blind"
    :not_allowed => "not_allowed"
    :full => "full"
    :stale(last) => "stale last={last}"
    :too_far_ahead(last) => "too_far_ahead last={last}"
  }
}

// Returns none if the datagram isn't of this protocol, and so gets no reply.
pub fn open_envelope(datagram: [u8]) -> Envelope? {
  words = (try datagram.utf8()).words().list()
  number = try (try words.first()).parse_digits(10)
  token = try words.get(1)
  if token.size < min_token_size { return none }
  Envelope { number: try Number.of(number), token, words: copy words[2..] }
}

pub fn Envelope.request(self) -> Request? {
  match @words {
    ["poll", target] => :poll(parse_target(target))
    ["sun", blind] => :sun(blind, none)
    ["sun", blind, at] => :sun(blind, try time.parse(at))
    ["move", target, height, slats] => @write(target, :move(try parse_position(height, slats)))
    ["alarm", target] => @write(target, :alarm)
    ["lock", target] => @write(target, :lock)
    ["withdraw", target] => @write(target, :withdraw)
    else => none
  }
}

fn Envelope.write(self, target: Str, action: Action) -> Request {
  :write(Write { number: @number, target: parse_target(target), action })
}

fn parse_target(word: Str) -> Target {
  if word == "*" { :facade } else { :blind(word) }
}

fn parse_position(height: Str, slats: Str) -> Position? {
  Position {
    height: try Height.of(try height.parse_digits(10)),
    slats: try SlatAngle.of(try slats.parse_digits(10)),
  }
}
