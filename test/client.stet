// What the scripts share: the built server, and a player's connection to it.
//
// The program's path is in PROGRAM, and a free port is in PORT.
import exec
import net
import settings
import tasks

pub unique type Server { process: exec.Child, port: net.Port }

pub fn start_server() -> Server {
  program = Env.get("PROGRAM") else panic("PROGRAM isn't set")
  port = settings.port("PORT") else panic("PORT isn't set")
  command = exec.any_program(program, ["--listen", "127.0.0.1:{port}"])
  :started(process) = exec.start(command, exec.Start { output: :pipe, error: :inherit })
    else panic("the server didn't start")
  if Exec.stream(process, :output)?.next() is none { panic("the server didn't start") }
  Server { process, port }
}

pub fn Server.stop(take self) {
  if exec.stop(take @process, :term, 10s) is not :exited(0) {
    panic("the server didn't stop cleanly")
  }
}

pub fn Server.connect(self) -> Player { Player { socket: net.connect("127.0.0.1", @port) } }

pub unique type Player { socket: net.Conn, unread: Text = "" }

pub fn Player.types(edit self, line: Str) { @socket.add("{line}\n".bytes) }

// Returns what comes before the marker, and keeps what comes after it.
pub fn Player.read_past(edit self, marker: Str) -> Text {
  loop {
    (before, after) = @unread.cut_text(marker)
    if after is some(rest) {
      heard = copy before
      @unread = copy rest
      return heard
    }

    bytes = tasks.limit_waits(30s, () => @socket.next()) else panic("never heard: {marker}")
    @unread.add(bytes.utf8_lossy())
  }
}

// Returns the line that gets this player their seat back, once a trial has started.
pub fn Player.read_back_line(edit self) -> Text {
  _ = @read_past("If you're cut off, type: ")
  @read_past("\n")
}
