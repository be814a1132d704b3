// The Unix socket that staff send requests on.
//
// A client sends one line. The reply is the answer's lines, and then `end`, so that one that's cut
// short can be told from a whole one. So a glyph named `end` has a space after it.
import error
import file_details
import net
import printf
import streams
import system
import tasks
import server/mailbox
import ./answers
import ./requests { Request }

const max_clients = 32
const max_request_bytes = 1024
const request_timeout = 10s
const answer_timeout = 2m
const last_line = "end"
const escaped_last_line = "end "

// Carries each request to the event loop, which owns the catalog.
pub shared port Requests = mailbox.Mailbox<Request, List<Text>>

fn socket_path(store: Path) -> Path { "{store}/.sweeper/socket" }

// The socket is for its owner and its group. The caller has to hold the store's lock.
pub fn listen(store: Path) -> net.Conn {
  listener = net.listen_at(socket_path(store))
  file_details.chmod(socket_path(store), 0o660)
  listener
}

// Each client has its own task, so a slow one holds up neither the sweeper nor the others.
pub fn serve(listener: net.Conn) {
  tasks.workers(
    max_tasks: max_clients,
    () => listener.next_client(),
    client => {
      serve_client(client) catch e { Log.line("a client got no answer: {e}") }
    },
  )
}

fn serve_client(client: net.Conn) {
  var lines = streams.LineReader.new_fail_fast(max_request_bytes)
  if not tasks.limit_waits(request_timeout, () => client.next_line(edit lines, true)) { return }
  tasks.limit_waits(answer_timeout, () => {
    answer: List<Text> = match requests.parse(lines.line().utf8_lossy()) {
      some(request) => mailbox.call(Requests, request, is_read_only: request is :question(_))
      none => answers.refusal(requests.usage)
    }

    client.add(answer.map(line => "{escaped(line)}\n").join(""))
    client.add("{last_line}\n")
  })
}

// A font's path may have any bytes in it, including a newline.
fn escaped(line: Str) -> Text {
  if line == last_line { escaped_last_line } else { printf.replace_control_chars(line) }
}

fn unescaped(line: Str) -> Str {
  if line == escaped_last_line { last_line } else { line }
}

// Asks the daemon that serves `store`, and returns its answer.
pub fn ask(store: Path, request: Request) -> Text {
  daemon = net.connect_at(socket_path(store)) catch e {
    fail error.other("can't reach a sweeper for this store: {e}")
  }

  tasks.limit_waits(answer_timeout, () => {
    daemon.add("{request.line()}\n")
    var lines = streams.LineReader.new(system.no_limit), answer = ""
    while daemon.next_line(edit lines) {
      if lines.line() == last_line.bytes { return answer }
      answer.add("{unescaped(lines.line().utf8_lossy())}\n")
    }

    fail error.other("the sweeper stopped before it had answered")
  })
}
