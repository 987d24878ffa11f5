// Answers one datagram. An order is confirmed only once it's on disk, and a poll sees only what's
// on disk.
import error
import server/rules
import ./callers { Callers }
import ./position
import ./protocol { Envelope, Refusal }
import ./site { Site, Window }
import ./state { database }

// What the operator gave the server, which doesn't change while it runs.
pub data Setup { facade: Site, callers: Callers }

// Returns the reply, or none if the datagram is to be ignored.
pub fn answer(setup: Setup, datagram: [u8]) -> Text? {
  envelope = try protocol.open_envelope(datagram)
  details = carry_out(setup, envelope) catch e {
    match e {
      Refusal(refusal) => return "{envelope.number} err {refusal.words()}\n"
      error.Error(failure) => {
        Log.line("can't save an order: {failure}")
        return "{envelope.number} err try_again\n"
      }
    }
  }

  "{envelope.number} ok {details}\n"
}

fn carry_out(setup: Setup, envelope: Envelope) -> Text {
  caller = setup.callers.identify(envelope.token) else fail Refusal.bad_token
  request = envelope.request() else fail Refusal.bad_request
  match request {
    :poll(name) => status(find_window(setup.facade, name))
    :write(write) => {
      window = find_window(setup.facade, write.blind)
      database.change(rules.no_caller(), (state, _) => state.apply(caller, write))
      status(window)
    }
  }
}

fn find_window(facade: Site, name: Str) -> read Window fails Refusal {
  facade.window(name) else fail :no_such_blind
}

fn status(window: Window) -> Text {
  blind = database.state().blind(window.name)
  current = blind.position(position.open)
  control = match blind.controller() {
    some((caller, order)) => "{order.priority.name} by={caller}"
    none => "auto"
  }

  "height={current.height} slats={current.slats} control={control}"
}
