// Answers one datagram. An order is confirmed only once it's on disk, and a poll sees only what's
// on disk.
import error
import tasks
import server/saved_state
import ./blind { Blind, Order }
import ./callers { Callers }
import ./pause { BlindClock }
import ./position { Conditions, Position }
import ./protocol { Envelope, Place, Refusal, Target }
import ./memory { Budget }
import ./saving
import ./site { Site }
import ./state { State, database }

// What the operator gave the server, which doesn't change while it runs.
pub data Setup { facade: Site, callers: Callers, budget: Budget }

// Returns the reply, or none if the datagram is to be ignored.
pub fn answer(setup: Setup, datagram: [u8]) -> Text? {
  // A stranger's reply is made from their own datagram alone, so it can't give anything away.
  claim if result is some(reply) and not Callers.identify returned some(_) {
    protocol.open_envelope(datagram) is some(sent) and reply == "{sent.number} err bad_token\n"
  }

  // A request that isn't carried out is never confirmed.
  claim if result is some(reply) and not carry_out returned _ {
    protocol.open_envelope(datagram) is some(sent) and reply.starts_with("{sent.number} err ")
  }

  envelope = try protocol.open_envelope(datagram)
  details = carry_out(setup, envelope) catch e {
    match e {
      Refusal(refusal) => return "{envelope.number} err {refusal.words()}\n"
      error.Error(failure) => Log.line("can't save an order: {failure}")
      tasks.StopReport(stop) => Log.line("can't save an order: {stop}")
      tasks.CancelReason(_) => {}
    }

    return "{envelope.number} err try_again\n"
  }

  "{envelope.number} ok {details}\n"
}

fn carry_out(setup: Setup, envelope: Envelope) -> Text {
  claim if succeeds { Callers.identify returned some(_) }
  claim before Callers.identify(_, token) { token == envelope.token }

  // The only write that's tried is the one in the request, as the owner of the request's token.
  claim before State.apply(_, _, writer, write, _, _) {
    envelope.request() == :write(write)
      and any Callers.identify(_, _) returned known { known == writer }
  }

  // A write is confirmed only after the store has taken it.
  claim if succeeds and envelope.request() is some(:write(_)) {
    State.apply returned _ and saved_state.Database.change returned _
  }

  claim if envelope.request() is not some(:write(_)) { saved_state.Database.change never called }

  caller = setup.callers.identify(envelope.token) else fail Refusal.bad_token
  request = envelope.request() else fail Refusal.bad_request
  match request {
    :poll(target) => status(setup.facade, target)
    :poll_ahead(name, at) => {
      reply = status_at(setup.facade, name, at)
      if at <= Clock.now() { fail Refusal.in_the_past }
      reply
    }
    :orders(name, place) => {
      if not setup.facade.windows.has(name) { fail Refusal.no_such_blind }
      listing(database.state().blind(name), place, Clock.now())
    }
    :sun(name, at) => forecast(setup.facade, name, at else Clock.now())
    :write(write) => {
      saving.save(setup.facade, setup.budget, caller, write)
      status(setup.facade, write.target)
    }
  }
}

fn status(facade: Site, target: Target) -> Text {
  match target {
    :blind(name) => status_at(facade, name, BlindClock.time_for(name, Clock.now()))
    :facade => "blinds={facade.windows.size} locked={database.state().locked_count(facade)}"
  }
}

fn status_at(facade: Site, name: Str, at: Moment) -> Text {
  blind_status(database.state().blind(name), facade.conditions(name, at), at)
}

fn blind_status(blind: Blind, conditions: Conditions, now: Moment) -> Text {
  spec automatic = conditions.automatic
  spec actual = blind.position(conditions, now)
  claim if blind.is_automatic(now) {
    result == "height={automatic.height} slats={automatic.slats} control=auto"
  }

  claim every caller, order in blind.orders {
    if blind.is_led_by(caller, now) {
      spec words = order_words(caller, order, actual)
      spec asked = order.position.height
      result == if actual.height == asked { words } else { "{words} asked={asked}" }
    }
  }

  match blind.controller(now) {
    some((caller, order)) => {
      at = order.position_in(conditions)
      words = order_words(caller, order, at)
      if at.height > order.position.height {
        "{words} asked={order.position.height}"
      } else {
        words
      }
    }
    none => "{position_words(conditions.automatic)} control=auto"
  }
}

fn listing(blind: Blind, place: Place, now: Moment) -> Text {
  ranking = blind.ranking(now)
  entry = ranking.get(place - 1) else return "count={ranking.size}"
  "count={ranking.size} {order_words(entry.key, entry.value, entry.value.position)}"
}

fn order_words(caller: Str, order: Order, at: Position) -> Text {
  spec start = "height={at.height} slats={at.slats} control={order.priority.name} by={caller}"
  claim if order.timing is some(timing) {
    result == "{start} {timing.words()}"
  } else {
    result == start
  }

  words = "{position_words(at)} control={order.priority.name} by={caller}"
  if order.timing is some(timing) { "{words} {timing.words()}" } else { words }
}

fn position_words(at: Position) -> Text { "height={at.height} slats={at.slats}" }

fn forecast(facade: Site, name: Str, at: Moment) -> Text {
  "reach={facade.reach(name, at)} {position_words(facade.automatic_position(name, at))}"
}
