// Signing in, and when a connection is closed. The other tests of the whole server are in scenes/.
import server/scenarios { checkpoint, wait, write_bytes }
import ./scenes/setup { accept, lockdown_ago, send, sign_in, token, with_server }

with scenarios

test "nothing is run for a client that hasn't signed in" {
  with_server(() => {
    for (first, refusal) in [("MACHINES", "sign_in_first"), ("HELLO guess", "bad_token")] {
      reply = write_bytes(refusal, "{first}\nSETTER s1 8\n", 1s)
      expect reply.bytes() == "ERR {refusal}\n" and reply.is_closed()
    }

    expect send("ann", "MACHINES") == "OK 0"
  })
}

test "a guess that's close to a token is told no more than any other, and no token is logged" {
  guess = each<Text>(token[..31], token[..31] + "0", token + "0", token.upper_ascii(), "crew")
  with_server(() => {
    since = checkpoint()
    accept(["SETTER s1 8", "SET t1 a hen 9 {lockdown_ago} s1"])
    reply = write_bytes("stranger", "HELLO {guess}\nWATCH\n", 1s)
    expect reply.bytes() == "ERR bad_token\n" and reply.is_closed()

    sign_in("bo")
    expect send("bo", "HELLO {token}") == "ERR unknown_command"
    expect send("cy", "HELO {token}") == "ERR sign_in_first"
    expect not since.was_logged(token[..31])
  })
}

test "bad arguments are refused, and a line that isn't a request closes the connection" {
  with_server(() => {
    expect send("ann", "SETTER s1 0") == "ERR bad_arguments"
    reply = write_bytes("ann", "EHLO\nSETTER s1 8\n", 1s)
    expect reply.bytes() == "ERR unknown_command\n" and reply.is_closed()
    expect send("bo", "x".repeat(600)) == "ERR line_too_long"
    sign_in("cy")
    expect send("cy", "MACHINES") == "OK 0"
  })
}

test "a silent connection is closed after an hour, once it has stopped watching" {
  with_server(() => {
    accept(["WATCH", "SETTER s1 8"])
    wait(59m)
    expect not write_bytes("ann", "", 1s).is_closed()
    wait(1m)
    expect write_bytes("ann", "", 1s).is_closed()
  })
}
