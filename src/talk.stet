// Answers one datagram. An order is confirmed only once it's on disk, and a poll sees only what's
// on disk.
import error
import server/rules
import ./callers { Callers }
import ./protocol { Envelope, Refusal, Target }
import ./site { Site }
import ./state { database }

// What the operator gave the server, which doesn't change while it runs.
pub data Setup { facade: Site, callers: Callers }

// Returns the reply, or none if the datagram is to be ignored.
pub fn answer(setup: Setup, datagram: [u8]) -> Text? {
  envelope = try protocol.open_envelope(datagram)
  details = carry_out(setup, envelope) catch e {
    match e {
      Refusal(refusal) => return "{envelope.number} err {refusal.words()}\n"
      error.Error(failure) => {
        Log.line("can't save an order: {failure}")
        return "{envelope.number} err try_again\n"
      }
    }
  }

  "{envelope.number} ok {details}\n"
}

fn carry_out(setup: Setup, envelope: Envelope) -> Text {
  caller = setup.callers.identify(envelope.token) else fail Refusal.bad_token
  request = envelope.request() else fail Refusal.bad_request
  match request {
    :poll(target) => status(setup.facade, target)
    :sun(name, at) => forecast(setup.facade, name, at else Clock.now())
    :write(write) => {
      database.change(rules.no_caller(), (state, tx) => {
        if caller.priority is some(:wind | :cleaner) { tx.allow_when_full() }
        state.apply(setup.facade, caller, write, tx.now)
      })

      status(setup.facade, write.target)
    }
  }
}

fn status(facade: Site, target: Target) -> Text {
  match target {
    :blind(name) => blind_status(facade, name)
    :facade => "blinds={facade.windows.size} locked={database.state().locked_count(facade)}"
  }
}

fn blind_status(facade: Site, name: Str) -> Text {
  blind = database.state().blind(name)
  current = blind.position(facade.automatic_position(name, Clock.now()))
  control = match blind.controller() {
    some((caller, order)) => "{order.priority.name} by={caller}"
    none => "auto"
  }

  "height={current.height} slats={current.slats} control={control}"
}

fn forecast(facade: Site, name: Str, at: Moment) -> Text {
  automatic = facade.automatic_position(name, at)
  "reach={facade.reach(name, at)} height={automatic.height} slats={automatic.slats}"
}
