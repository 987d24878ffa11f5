// blinds --listen HOST:PORT --site FILE --callers FILE [--data DIR]
//
// A UDP server that plays a facade of motorized blinds. README.md has the protocol.
import cli
import net
import runtime
import semaphore { Semaphore }
import serving
import system
import tasks
import server/saved_state
import ./callers
import ./memory { Budget }
import ./pause { BlindClock, PauseTable }
import ./protocol
import ./saving { SavePermits }
import ./site
import ./state { database }
import ./talk { Setup }

// Nothing changes the saved orders without going through the checks in `carry_out`, but for
// forgetting those that have ended.
claim never uses saved_state.Database.change except [talk.carry_out, Budget.fit_saved_orders]

data Options is cli.Cli {
  listen: net.Address,  // where callers send their datagrams
  site: cli.File,       // the JSON file that describes the facade
  callers: cli.File,    // the file that has each caller's name, role and token
  data: cli.File?,      // the folder that holds the standing orders (data by default)
}

// An alarm rewrites every blind's row, and mustn't be refused because many orders are standing.
const store_options = saved_state.Options { max_change_bytes: system.no_limit }

data Datagram { sender: net.Peer, bytes: List<u8> }

fn next_datagram(socket: net.Socket) -> tasks.Next<Datagram> {
  var bytes = List<u8>()
  match Udp.receive(socket, edit bytes, protocol.max_request_size) {
    :ok(_, sender) => :ok(Datagram { sender, bytes })
    :refused | :timed_out => :not_yet
    :closed | :canceled | :malformed => :done
  }
}

// Gives each datagram a task of its own. Returns true if it was canceled, and false if the socket
// failed.
fn serve(socket: net.Socket, setup: Setup) -> Bool {
  tasks.workers<Datagram>(
    limits: tasks.request_limits,
    () => next_datagram(socket),
    datagram => {
      reply = talk.answer(setup, datagram.bytes) else return
      _ = Udp.reply(socket, datagram.sender, reply)  // A caller who gets no reply asks again.
    },
  )
  tasks.is_canceled()
}

fn serve_until_stopped(address: net.Address, setup: Setup) -> u8 {
  setup.budget.fit_saved_orders()
  _serving = serving.begin()
  socket = net.listen_udp(address.host, address.port)
  Console.line("listening on {address}")
  was_told_to_stop =
    tasks.cancel_when(() => serve(socket, setup), () => { _ = Signal.wait_for_term() })
  if was_told_to_stop { return 0 }
  Log.line("the socket failed")
  1
}

// The exit code is 2 for a bad option or file or too little memory, 3 if the data is in use, 4 if
// it's damaged, and 1 for any other failure.
fn main() -> u8 { run(runtime.read(:memory_limit) else system.no_limit) }

fn run(memory_limit: Int) -> u8 {
  system.private_file_modes()
  options = cli.read<Options>("blinds")
  facade = site.load(options.site.path())
  listed = callers.load(options.callers.path())

  data: Path = options.data?.path() else "data"
  with saved_state.Store = database.open_in(data, store_options), BlindClock = PauseTable() {
    budget = Budget(memory_limit, facade, listed, database.state().row_names(facade))
    setup = Setup { facade, callers: listed, budget }
    with SavePermits = Semaphore(budget.writes_at_once()) {
      database.upkeep().run(() => serve_until_stopped(options.listen, setup))
    }
  }
}
