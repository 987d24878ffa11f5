// Who may call, and at what priority. The operator lists them in a file.
import server/auth
import server/config
import server/credentials
import ./priority { Priority }

const onlooker_role = 0

// A caller with no priority can only look. Only a token can make a Caller.
pub type Caller { pub readonly name: Text, pub readonly priority: Priority? }

pub type Callers { tokens: config.Tokens }

pub fn load(file: Path) -> Callers {
  tokens = config.tokens_from_file(file)

  // Orders are kept by name, so with two roles a cleaner's other orders would replace their locks.
  var role_counts = Map<Text, Int>()
  for role in onlooker_role..=Priority.cleaner.rank {
    for name in Set.of(tokens.names_with(role)) { role_counts.increment(name) }
  }

  for name in tokens.names() {
    if role_counts.get(name) != 1 {
      fail config.exit_error(2, "the caller {name} has to have just one role, from 0 to 4")
    }
  }

  Callers { tokens }
}

// Guesses aren't slowed down, since the protocol only takes tokens that are too long to guess.
pub fn Callers.identify(self, token: Str) -> Caller? {
  // A caller has just the name and the role that their token is listed with.
  claim if result is some(caller) {
    any auth.by_token(_, _) returned :known(listed) {
      caller.name == listed.caller_id and (caller.priority?.rank else 0) == listed.role
    }
  }

  :known(known) = auth.by_token(credentials.any_from_text(token), @tokens) else return none
  priority = Priority.all.first_where(it => it.rank == known.role)

  // `load` can't see an unknown role if the same name also has a token with a good one.
  if priority is none and known.role != onlooker_role { return none }
  Caller { name: known.caller_id, priority }
}
