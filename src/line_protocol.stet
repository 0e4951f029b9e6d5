// Both ends of the worker's socket. A caller sends a message on each line, and gets a line back for
// each: `ok` once it's saved, or `refused: ` and the reason.
import net
import queue
import streams
import tasks
import ./messages { Refusal }

// This only keeps a faulty meter from filling the worker's memory.
pub const max_line_bytes = 65_536

const answer_within = 30s

// This only keeps a caller that sends faster than it reads from filling the worker's memory. Beyond
// it, the caller's lines wait until it reads, or until its answers are given up.
const max_unsent_answers = 1_000_000

// Takes a caller's lines until it leaves, or until `submit` fails because the worker is stopping.
// The answers go out from a task of their own, so that one that can't be sent holds up no line.
pub fn answer<E>(caller: net.Conn, submit: fn([u8]) -> Refusal? fails E) {
  queue.Queue<Refusal?>.new(max_unsent_answers).with_handle(unsent => {
    _ = tasks.all(
      () => {
        take_lines(caller, line => { _ = queue.put(unsent, submit(line)) })
        queue.close(unsent)
      },
      () => {
        send_answers(caller, () => queue.pop(unsent))
        queue.close(unsent)  // Later answers are dropped, since they'd seem to be for other lines.
      },
    )
  })
}

fn take_lines<E>(caller: net.Conn, take_line: fn([u8]) fails E) {
  var lines = streams.LineReader.new_fail_fast(max_line_bytes)

  // A line that's cut off is dropped, since `bag 36` is a message too, and `bag 36000` was meant.
  {
    while caller.next_line(edit lines) { take_line(lines.line()) }
  } catch _ {}  // The caller sees the connection close, with no answer.
}

// Stops at the first that can't be sent, because the caller has left or has made no room for 30 s.
fn send_answers(caller: net.Conn, next: fn() -> tasks.Next<Refusal?>) {
  while next() is :ok(outcome) {
    caller.add(if outcome is some(refusal) { "refused: {refusal}\n" } else { "ok\n" }) catch _ {
      return
    }
  }
}

pub data Refused { reason: Text }

pub Refused is Shown {
  fn text(self) -> Text { "refused: {@reason}" }
}

pub type Unanswered = not_sent(Text) | no_reply

pub Unanswered is Shown {
  fn text(self) -> Text {
    match self {
      :not_sent(cause) => "no worker could be reached, so the message wasn't sent: {cause}"
      :no_reply => "the worker didn't answer, so it may or may not have taken the message"
    }
  }
}

// Returns once the worker has accepted and saved the message.
pub fn send(socket: Path, message: Str) {
  worker = net.connect_at(socket) catch e { fail Unanswered.not_sent("{e}") }
  var lines = streams.LineReader.new(max_line_bytes)
  has_reply = tasks.limit_waits(answer_within, () => {
    worker.add("{message}\n")
    worker.next_line(edit lines)
  }) catch _ {
    false
  }

  if not has_reply { fail Unanswered.no_reply }

  reply = lines.line().utf8_lossy()
  if reply != "ok" { fail Refused { reason: reply.trim_prefix("refused: ") } }
}
