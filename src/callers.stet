// Who may call, and at what priority. The operator lists them in a file.
import io
import system
import server/auth
import server/config
import server/credentials
import ./priority { Priority }
import ./protocol

const onlooker_role = 0
const highest_role = Priority.cleaner.rank

// The library refuses a file with a longer one.
pub const max_name_size = 255

// The library keeps these for its own callers, and never signs in a listed name that has one.
const reserved_prefixes: List<Text> = ["key:", "visitor:"]

// A caller with no priority can only look. Only a token can make a Caller.
pub type Caller { pub readonly name: Text, pub readonly priority: Priority? }

pub type Callers { tokens: config.Tokens }

// The library only takes a path, and a pipe can't be read twice. So this answers its read with the
// text that was checked.
type AlreadyRead { contents: Text }

AlreadyRead is Fs {
  fn read(self, _at: system.At, _max_bytes: Int) -> Fs.read { :ok(copy @contents.bytes) }

  forward begin,
    write,
    list,
    list_with_stat,
    stat_path,
    prefetch,
    mkdir,
    mkdir_above,
    rename,
    remove
}

// Why this line's caller could never be heard. A line that's malformed is left to the library.
fn fault_in(line: Str) -> LogLine? {
  // An editor may show this as a line break, so even a comment could be hiding a caller.
  if line.has('\r') { return "a CR that no LF follows" }

  [name, role, token] = line.words().list() else return none
  if name.starts_with("#") { return none }
  if reserved_prefixes.first_where(it => name.starts_with(it)) is some(prefix) {
    return "a name that begins with {prefix}"
  }

  if role.parse_digits(10) is some(rank) and rank > highest_role { return "a role above 4" }

  // A `sha256:` hash always passes these, whatever its token is.
  if not token.bytes.all(byte => byte is '!'..='~') {
    return "a token with something other than printable ASCII"
  }

  if token.size < protocol.min_token_size { return "a token under 16 bytes" }
  if token.size > protocol.max_token_size { return "a token that's too long to fit in a request" }
  none
}

// Fails with exit code 2 for a file that has no callers, or has one who could never be heard.
pub fn load(file: Path) -> Callers {
  tokens = parse_tokens(file, read_checked(file))
  if tokens.names().is_empty() {
    fail config.exit_error(2, "the callers file lists no callers")
  }

  require_one_role_each(tokens)
  Callers { tokens }
}

fn read_checked(file: Path) -> Text {
  bytes = io.read(file) catch e { fail config.exit_error(2, "can't read the callers file {e}") }

  // No word of the line is shown, since a token may be in the wrong column.
  for index, line in bytes.utf8_lossy().lines() {
    fault = fault_in(line) else continue
    fail config.exit_error(2, "line {index + 1} of the callers file has {fault}")
  }

  bytes.utf8() else fail config.exit_error(2, "the callers file isn't UTF-8 text")
}

fn parse_tokens(file: Path, contents: Str) -> config.Tokens {
  // The library would answer an empty file with advice to add a comment, which isn't enough here.
  if contents.is_empty() { return config.empty_tokens() }
  with Fs = AlreadyRead { contents } { config.tokens_from_file(file) }
}

// Orders are kept by name, so with two roles a cleaner's other orders would replace their locks.
fn require_one_role_each(tokens: config.Tokens) {
  var role_counts = Map<Text, Int>()
  for role in onlooker_role..=highest_role {
    for name in Set.of(tokens.names_with(role)) { role_counts.increment(name) }
  }

  for name in tokens.names() {
    if role_counts.get(name) != 1 {
      fail config.exit_error(2, "the caller {name} has to have just one role")
    }
  }
}

pub fn Callers.count(self) -> Size { @tokens.names().size }

// The size of the longest name that has this priority, or 0 if there's none.
pub fn Callers.longest_name(self, priority: Priority) -> Size {
  @tokens.names_with(priority.rank).map(name => name.size).max() else 0
}

// Guesses aren't slowed down, since the protocol only takes tokens that are too long to guess.
pub fn Callers.identify(self, token: Str) -> Caller? {
  // A caller has just the name and the role that their token is listed with.
  claim if result is some(caller) {
    any auth.by_token(_, _) returned :known(listed) {
      caller.name == listed.caller_id and (caller.priority?.rank else 0) == listed.role
    }
  }

  :known(known) = auth.by_token(credentials.any_from_text(token), @tokens) else return none
  priority = Priority.all.first_where(it => it.rank == known.role)

  // `load` refuses an unknown role, but that's only tested, so it's never taken for role 0 here.
  if priority is none and known.role != onlooker_role { return none }
  Caller { name: known.caller_id, priority }
}
