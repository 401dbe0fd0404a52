// A client whose source stalls is dropped for silence. If it then sends more before it reads, it
// still has to get its reports. Only real sockets show that, and it takes over a minute:
//
//   stet build && PROGRAM=tmp/main PORT=9000 stet run slow/wake_up.stet
import exec
import net
import settings
import streams
import tasks

fn main() {
  program = Env.get("PROGRAM") else panic("PROGRAM isn't set")
  port = settings.port("PORT") else panic("PORT isn't set")
  command = exec.any_program(program, ["--listen", "127.0.0.1:{port}"])
  :started(server) = exec.start(command, exec.Start { output: :pipe, error: :inherit })
    else panic("the server didn't start")
  if Exec.stream(server, :output)?.next() is none { panic("the server didn't start") }

  // It stalls between two lines, or partway through one.
  _ = tasks.map_index(2, i => stall(port, "end\n"[..i], "end\n"[i..]))

  if exec.stop(server, :term, 10s) is not :exited(0) { panic("the server didn't stop cleanly") }
}

// The clip is more than the client's system takes in unread, so some of it is still on its way.
fn stall(port: net.Port, before: Str, after: Str) {
  values = "{" 0 1".repeat(30_000)} 9000"
  client = net.connect("127.0.0.1", port)
  client.add("set sites 2\nset lead 600000\nstation a a 100\nstation b b 100\nstart\n")
  client.add("data a 0{values}\ndata b 0{values}\n{before}")
  _ = tasks.sleep(66s)
  client.add(after)

  var reader = streams.LineReader.new_fail_fast(1 << 20), samples = 0, last_line = ""
  while client.next_line(edit reader) {
    last_line = reader.line().utf8_lossy()
    if last_line.starts_with("clip ") { samples += last_line.words().count() - 4 }
  }

  if samples != 2 * 60_001 { panic("the whole clip didn't come back") }
  if last_line != "error silent for too long" { panic("the client wasn't told why") }
}
