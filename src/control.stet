// The Unix socket that staff ask questions on.
//
// A client sends one line. The reply is the answer's lines, and then `end`, so that one that's cut
// short can be told from a whole one. No question changes anything.
import error
import file_details
import net
import printf
import streams
import system
import tasks
import server/mailbox
import ./answers { Question }

const max_clients = 32
const max_question_bytes = 1024
const question_timeout = 10s
const answer_timeout = 2m
const last_line = "end"

// Carries each question to the event loop, which owns the catalog.
pub shared port Questions = mailbox.Mailbox<Question, List<Text>>

fn socket_path(store: Path) -> Path { "{store}/.sweeper/socket" }

// The socket is for its owner and its group. The caller has to hold the store's lock.
pub fn listen(store: Path) -> net.Conn {
  listener = net.listen_at(socket_path(store))
  file_details.chmod(socket_path(store), 0o660)
  listener
}

// Each client has its own task, so a slow one holds up neither the sweeper nor the others.
pub fn serve(listener: net.Conn) {
  tasks.workers(
    max_tasks: max_clients,
    () => listener.next_client(),
    client => {
      serve_client(client) catch e { Log.line("a client got no answer: {e}") }
    },
  )
}

fn serve_client(client: net.Conn) {
  var lines = streams.LineReader.new_fail_fast(max_question_bytes)
  if not tasks.limit_waits(question_timeout, () => client.next_line(edit lines, true)) { return }
  tasks.limit_waits(answer_timeout, () => {
    answer: List<Text> = match answers.parse_question(lines.line().utf8_lossy()) {
      some(question) => mailbox.call(Questions, question, is_read_only: true)
      none => ["error: ask `status`, `preview`, `why GLYPH` or `review`"]
    }

    // A font's path may have any bytes in it, including a newline.
    client.add(answer.map(line => "{printf.replace_control_chars(line)}\n").join(""))
    client.add("{last_line}\n")
  })
}

// Asks the daemon that serves `store`, and returns its answer.
pub fn ask(store: Path, question: Question) -> Text {
  daemon = net.connect_at(socket_path(store)) catch e {
    fail error.other("can't reach a sweeper for this store: {e}")
  }

  tasks.limit_waits(answer_timeout, () => {
    daemon.add("{question.line()}\n")
    var lines = streams.LineReader.new(system.no_limit), answer = ""
    while daemon.next_line(edit lines) {
      if lines.line() == last_line.bytes { return answer }
      answer.add("{lines.line().utf8_lossy()}\n")
    }

    fail error.other("the sweeper stopped before it had answered")
  })
}
