// Reads requests. A datagram holds one line of words, which begins with a number for its reply to
// repeat, and the caller's token.
import time
import server/store
import ./position { Height, Position, SlatAngle }
import ./timing { AskedTiming, Hours, Minute, Seconds }

pub const max_request_size = 1_024

// A token this long can't be guessed. It also makes a request longer than the refusal that a
// stranger gets, so a forged address can't be used to flood anyone, and a reply is never taken for
// a request.
pub const min_token_size = 16

// Not even the shortest request fits beside a longer token.
pub const max_token_size = max_request_size - "0  poll *".size

pub type Number = Int where it >= 0
pub data Envelope { number: Number, token: Str, words: List<Str> }

// `*` stands for the whole facade.
pub type Target = blind(name: Text) | facade

pub type Action = move(Position) | alarm | lock | withdraw

// Only a move has a timing.
pub data Write { number: Number, target: Target, action: Action, timing: AskedTiming? = none }

// Each caller's last write is saved, with this name for its timing.
pub Write is store.Row { timing as "term" }

// An order's place among those on its blind, where the highest is 1.
pub type Place = Int where it >= 1

pub type Request =
  | poll(Target)
  | poll_ahead(blind: Text, at: Moment)
  | orders(blind: Text, place: Place)
  | sun(blind: Text, at: Moment?)
  | write(Write)

// `last` is the number of the caller's last write.
pub type Refusal =
  | bad_token
  | bad_request
  | no_such_blind
  | not_allowed
  | full
  | in_the_past
  | stale(last: Number)
  | too_far_ahead(last: Number)

pub fn Refusal.words(self) -> Text {
  match self {
    :bad_token => "bad_token"
    :bad_request => "bad_request"
    :no_such_blind => "no_such_blind"
    :not_allowed => "not_allowed"
    :full => "full"
    :in_the_past => "in_the_past"
    :stale(last) => "stale last={last}"
    :too_far_ahead(last) => "too_far_ahead last={last}"
  }
}

// Returns none if the datagram isn't of this protocol, and so gets no reply.
pub fn open_envelope(datagram: [u8]) -> Envelope? {
  words = (try datagram.utf8()).words().list()
  number = try (try words.first()).parse_digits(10)
  token = try words.get(1)
  if token.size < min_token_size { return none }
  Envelope { number: try Number.of(number), token, words: copy words[2..] }
}

pub fn Envelope.request(self) -> Request? {
  match @words {
    ["poll", target] => :poll(parse_target(target))
    ["poll", blind, at] if blind != "*" => :poll_ahead(blind, try parse_strict_time(at))
    ["orders", blind] if blind != "*" => :orders(blind, 1)
    ["orders", blind, place] if blind != "*" =>
      :orders(blind, try Place.of(try place.parse_size_clamped()))
    ["sun", blind] => :sun(blind, none)
    ["sun", blind, at] => :sun(blind, try parse_lenient_time(at))
    ["move", target, height, slats] => @write(target, :move(try parse_position(height, slats)))
    ["move", target, height, slats, ..] => {
      @write(target, :move(try parse_position(height, slats)), try parse_timing(@words[4..]))
    }
    ["alarm", target] => @write(target, :alarm)
    ["lock", target] => @write(target, :lock)
    ["withdraw", target] => @write(target, :withdraw)
    else => none
  }
}

fn Envelope.write(self, target: Str, action: Action, asked: AskedTiming? = none) -> Request {
  :write(Write { number: @number, target: parse_target(target), action, timing: asked })
}

fn parse_target(word: Str) -> Target {
  if word == "*" { :facade } else { :blind(word) }
}

fn parse_position(height: Str, slats: Str) -> Position? {
  Position {
    height: try Height.of(try height.parse_digits(10)),
    slats: try SlatAngle.of(try slats.parse_digits(10)),
  }
}

fn parse_timing(words: [Str]) -> AskedTiming? {
  match words {
    ["for", seconds] => :lasting(try Seconds.of(try seconds.parse_digits(10)))
    ["until", end] => :until(try parse_end(end))
    ["daily", from, to] => :daily(try parse_hours(from, to))
    else => none
  }
}

fn parse_hours(first: Str, second: Str) -> Hours? {
  (from, to) = (try parse_minute(first), try parse_minute(second))
  if from == to { none } else { Hours { from, to } }
}

fn parse_minute(word: Str) -> Minute? {
  if word.size != "HH:MM".size { return none }
  clock = try time.TimeOfDay.parse(word)
  clock.hour * 60 + clock.minute
}

// This also takes an offset such as +01 or +0100, which isn't RFC 3339. Only `sun` uses it, since
// it has always taken those, and its callers may rely on that.
fn parse_lenient_time(word: Str) -> Moment? { time.parse(word) }

// Every other command takes only RFC 3339, whose offset is Z or has a colon.
fn parse_strict_time(word: Str) -> Moment? {
  if word.last_bytes(1) is not "Z" | "z" and not word.last_bytes(3).starts_with(":") { return none }
  time.parse(word)
}

// The library drops what's finer than a microsecond, but an end has to be rounded up.
fn parse_end(word: Str) -> Moment? {
  var end = try parse_strict_time(word)
  if word.cut('.').1 is some(rest) {
    fraction = rest[..rest.skip(0, ascii_set("0123456789"))]
    if fraction.size > 6 and fraction.bytes[6..].any(digit => digit != '0') { end += 1us }
  }

  if timing.round_end(end) is none { none } else { end }
}
