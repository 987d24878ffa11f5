// Reads requests. A datagram holds one line of words, and begins with a number that its reply
// repeats.

pub const max_request_size = 1_024

pub data Envelope { number: Int, words: List<Str> }

pub type Request = poll(blind: Text)

pub type Refusal = bad_request | no_such_blind

// Returns none if the datagram isn't of this protocol, and so gets no reply.
pub fn open_envelope(datagram: [u8]) -> Envelope? {
  words = (try datagram.utf8()).words().list()
  number = try (try words.first()).parse_digits(10)
  Envelope { number: try Int.of(number), words: copy words[1..] }
}

pub fn parse(words: [Str]) -> Request fails Refusal {
  match words {
    ["poll", blind] => :poll(blind)
    else => fail :bad_request
  }
}
