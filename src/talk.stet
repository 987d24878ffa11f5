// Answers one datagram.
import ./callers { Callers }
import ./protocol { Envelope, Refusal }
import ./site { Site }

// What the operator gave the server, which doesn't change while it runs.
pub data Setup { facade: Site, callers: Callers }

// Returns the reply, or none if the datagram is to be ignored.
pub fn answer(setup: Setup, datagram: [u8]) -> Text? {
  envelope = try protocol.open_envelope(datagram)
  details = carry_out(setup, envelope) catch refusal {
    return "{envelope.number} err {refusal.name}\n"
  }

  "{envelope.number} ok {details}\n"
}

fn carry_out(setup: Setup, envelope: Envelope) -> Text fails Refusal {
  _ = setup.callers.identify(envelope.token) else fail :bad_token
  match protocol.parse(envelope.words) {
    :poll(name) => {
      if setup.facade.window(name) is none { fail :no_such_blind }
      "height=100 slats=0 control=auto"
    }
  }
}
