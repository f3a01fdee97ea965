// What the scripts share: running the built server, and talking to it as a player.
import exec
import net
import settings
import tasks
import server/listener { Connection }

// Runs `play` against a fresh server with these flags, which then has to stop cleanly.
pub fn with_server<E>(flags: [Text], play: concurrent fn(net.Port) fails E) {
  program = Env.get("PROGRAM") else panic("PROGRAM isn't set")
  port = settings.port("PORT") else panic("PORT isn't set")
  command = exec.any_program(program, ["--listen", "127.0.0.1:{port}"] + flags)
  :started(server) = exec.start(command, exec.Start { output: :pipe, error: :inherit })
    else panic("the server didn't start")
  if Exec.stream(server, :output)?.next() is none { panic("the server didn't start") }

  tasks.each_index(1, _ => play(port))  // A task's connections are closed when it ends.
  if exec.stop(server, :term, 10s) is not :exited(0) { panic("the server didn't stop cleanly") }
}

// Skips to the next line that contains the text.
pub fn read_to(edit player: Connection, text: Str) -> Text {
  loop {
    line = player.read_line(1000).utf8_lossy()
    if line.contains(text) { return line }
    if line == "You fell too far behind." { panic("a player lost their seat") }
  }
}

pub fn ask(edit player: Connection, line: Str, answer: Str) {
  player.send("{line}\n")
  _ = read_to(edit player, answer)
}

// The connection lasts until the task that made it ends.
pub fn join(port: net.Port, name: Str, room: Str) -> Connection {
  var player = listener.wrap_outgoing(net.connect("127.0.0.1", port).into_id(), 60s)
  ask(edit player, "join {name} {room}", "Welcome")
  player
}

// Sends a line at once, and doesn't wait for an answer.
pub fn say(edit player: Connection, line: Str) {
  player.send("{line}\n")
  player.flush()
}
