// Answers one datagram.
import ./protocol { Refusal, Request }
import ./site { Site }

// Returns the reply, or none if the datagram is to be ignored.
pub fn answer(facade: Site, datagram: [u8]) -> Text? {
  envelope = try protocol.open_envelope(datagram)
  details = carry_out(facade, protocol.parse(envelope.words)) catch refusal {
    return "{envelope.number} err {refusal.name}\n"
  }

  "{envelope.number} ok {details}\n"
}

fn carry_out(facade: Site, request: Request) -> Text {
  match request {
    :poll(name) => {
      if facade.window(name) is none { fail Refusal.no_such_blind }
      "height=100 slats=0 control=auto"
    }
  }
}
