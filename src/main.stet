// blinds --listen HOST:PORT --site FILE
//
// A UDP server that plays a facade of motorized blinds. README.md has the protocol.
import cli
import net
import serving
import tasks
import ./protocol
import ./site { Site }
import ./talk

data Options is cli.Cli {
  listen: net.Address,  // where callers send their datagrams
  site: cli.File,       // the JSON file that describes the facade
}

data Datagram { sender: net.Peer, bytes: List<u8> }

fn next_datagram(socket: net.Socket) -> tasks.Next<Datagram> {
  var bytes = List<u8>()
  match Udp.receive(socket, edit bytes, protocol.max_request_size) {
    :ok(_, sender) => :ok(Datagram { sender, bytes })
    :refused | :timed_out => :not_yet
    :closed | :canceled | :malformed => :done
  }
}

// Gives each datagram a task of its own. Returns true if it was canceled, and false if the socket
// failed.
fn serve(socket: net.Socket, facade: Site) -> Bool {
  tasks.workers<Datagram>(
    limits: tasks.request_limits,
    () => next_datagram(socket),
    datagram => {
      reply = talk.answer(facade, datagram.bytes) else return
      _ = Udp.reply(socket, datagram.sender, reply)  // A caller who gets no reply asks again.
    },
  )
  tasks.is_canceled()
}

fn serve_until_stopped(address: net.Address, facade: Site) -> u8 {
  _serving = serving.begin()
  socket = net.listen_udp(address.host, address.port)
  Console.line("listening on {address}")
  was_told_to_stop =
    tasks.cancel_when(() => serve(socket, facade), () => { _ = Signal.wait_for_term() })
  if was_told_to_stop { return 0 }
  Log.line("the socket failed")
  1
}

// The exit code is 2 for a bad option or file, and 1 for any other failure.
fn main() -> u8 {
  options = cli.read<Options>("blinds")
  facade = site.load(options.site.path())
  serve_until_stopped(options.listen, facade)
}
