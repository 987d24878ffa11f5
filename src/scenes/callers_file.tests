// Mistakes in the callers file stop the server from starting.
import codec
import random
import sha256
import server/scenarios
import ../main { with_attempted_start }
import ./helpers { callers_file, expect_refused_start, send, send_raw }

with scenarios

test "the server doesn't start with a caller who could never be heard, and says why" {
  (name, role, token, reason) = each(
    ("roof", 3, "exactly15bytes_", "token under 16 bytes"),
    ("mast", 3, "exactly15bytes_", "token under 16 bytes"),
    ("roof", 3, "a-long-enough-token".pad_end(1_016, 'x'), "token that's too long"),
    ("key:roof", 3, "a-long-enough-token", "name that begins with key:"),
    ("visitor:roof", 3, "a-long-enough-token", "name that begins with visitor:"),
    ("dora", 5, "a-long-enough-token", "role above 4"),
    ("cleo", 5, "a-long-enough-token", "role above 4"),
    ("cleo", 40, "a-long-enough-token", "role above 4"),
  )

  contents = "{callers_file}\n# a comment\n\n{name} {role} {token}{each("\n", "")}"
  with_attempted_start(callers: contents, server => {
    expect_refused_start(server, "line 11 of the callers file has a {reason}")
    expect not server.stderr().contains(token)
  })
}

test "the server doesn't start with a callers file that only looks right, and says why" {
  (before, after) = ("# callers\nmast 3 ", "\nann 2 token-of-the-caller-ann\n")
  token = "token-of-the-caller-mast"
  unprintable = "line 2 of the callers file has a token with something other than printable ASCII"
  (contents, reason) = each(
    (concat([before, token, "\u{a0}", after]), unprintable),
    (concat([before, token, "\u{200b}", after]), unprintable),
    (concat([before, "\u{a0}", token, after]), unprintable),
    (concat([before, token, [0xa0], after]), unprintable),  // That's how Latin-1 has it.
    (concat([before, token, after]).replace("\n", "\r"), "line 1 of the callers file has a CR"),
    (concat([before, token, "\r"]), "line 2 of the callers file has a CR"),
    (concat(["# callers\n"]), "the callers file lists no callers"),
    (concat([""]), "the callers file lists no callers"),
  )

  with_attempted_start(callers: contents, server => expect_refused_start(server, reason))
}

test "the server doesn't start if a caller has two roles" {
  with_attempted_start(callers: "{callers_file}\ncleo 2 another-token-of-cleo\n", server => {
    expect_refused_start(server, "just one role")
  })
}

fn is_heard(name: Str, role: Int, token: Str) -> Bool {
  if send_raw(name, "0 {token} poll *") != "0 ok blinds=2 locked=0" { return false }
  if token.size > 900 { return true }  // An order wouldn't fit beside it.
  request = ["lock", "move", "move", "alarm", "lock"][role] + " east"
  reply = send_raw(name, "1 {token} {request}{if role is 1 | 2 { " 5 5" } else { "" }}")
  _ = send_raw(name, "2 {token} withdraw *")
  if role == 0 { return reply == "1 err not_allowed" }
  reply.ends_with("control={["schedule", "staff", "wind", "cleaner"][role - 1]} by={name}")
}

test "a server starts just when README.md allows its callers file, and then hears every caller" {
  set_time_limit(120s)
  var rng = random.new(each(0..400)), contents: Text = ["", "\u{feff}"][rng.below(2)]
  var listed = List<(Text, Int, Text)>(), is_good = true
  for index in 0..=rng.below(3) {
    prefix = ["", "", "", "key", "KEY:", "device:", "a#", "zoë", "key:", "visitor:"][rng.below(10)]
    (name, role) = ("{prefix}{index}", rng.below(6))
    size = [3, 15, 16, 16, 17, 40, 71, 1_015, 1_016][rng.below(9)]
    head: Text = "{index}" + ["", "é", "\u{a0}", "#"][rng.below(4)]
    token = head + "x".repeat(size - head.size)
    is_hashed = 16 <= size <= 1_015 and rng.below(3) == 0
    written = if is_hashed { "sha256:{codec.hex(sha256.sha256(token))}" } else { token }

    gap = [" ", "\t", "  \t"][rng.below(3)]
    contents.add(["", " ", "\n", "# key:old 9 short\n", " #key:old 9 short\r\n"][rng.below(5)])
    contents.add("{name}{gap}{role.zero_pad(1 + rng.below(2))}{gap}{written}")
    contents.add(["\n", "\r\n", " \n"][rng.below(3)])
    listed.push((name, role, token))
    if prefix is "key:" | "visitor:" or role > 4 or size < 16 or size > 1_015 { is_good = false }
    if not written.is_ascii() { is_good = false }
  }

  with_attempted_start(callers: contents, server => {
    if server.exit_code() is none {
      for (name, role, token) in listed { expect is_heard(name, role, token) }
    }

    expect server.exit_code() == if is_good { none } else { some(2) }
    expect listed.all(((_, _, token)) => not server.stderr().contains(token))
  })
}

// The callers send their tokens as a person would read them in the file.
test "wherever something invisible is pasted, a server that starts hears every caller" {
  set_time_limit(120s)
  hash = codec.hex(sha256.sha256("token-of-the-caller-ann"))
  file = "#| callers|\n|ma|st| 3| |token-of-the|-caller-mast|\n|ann 2 |sha256:|{hash}|\n"
  invisible = "\u{0}\u{b}\u{c}\r\u{1b}\u{7f}\u{85}\u{a0}\u{ad}\u{200b}\u{2028}\u{3000}\u{feff}"
  var pieces: List<Text> = file.split('|').map(piece => "{piece}")
  pieces.insert(each(0..=pieces.size), "{each(invisible.char_list())}")
  contents = pieces.join("").replace("\n", each("\n", "\r\n", "\r"))
  with_attempted_start(callers: contents, server => {
    if server.exit_code() is some(code) {
      expect code == 2 and not server.stderr().contains("token-of-the")
    } else {
      for caller in ["mast", "ann"] { expect send(caller, 0, "poll *") == "ok blinds=2 locked=0" }
    }
  })
}
