// The running worker. One task, the keeper, owns the station. Each source of messages has a task
// of its own, which hands them to the keeper and waits for the answer.
import io
import net
import streams
import tasks
import time
import server/mailbox
import ./alarms
import ./folder { Folder, LockedFolder }
import ./line_protocol
import ./messages { Message, Refusal }
import ./notices { Notice }
import ./site { Site }
import ./station { Station }

// Levels fall and hoses warm up without any message, so the keeper also looks this often.
const tick = 1s

const byte_order_mark = "\u{feff}"

shared port Inbox = mailbox.Mailbox<Message, Refusal?>

type Keeper { home: LockedFolder, site: Site, state: Station, raised: Set<Text> = Set() }
  claim @state.follows(@site)

// Works until it's canceled, or until it can't save or print, or its folder is replaced.
pub fn run(home: Folder) {
  // It goes on from the station that was saved, and only once that's safe on the disk.
  claim before Keeper.work(keeper) {
    last Folder.read_station returned loaded
      and identical(keeper.state, loaded)
      and last LockedFolder.save(_, saved) returned _
      and identical(saved, loaded)
  }

  site = home.read_site()
  locked = home.lock()
  state = home.read_station(site)

  // The last worker may have been killed just before its save was safe on the disk.
  locked.save(state)
  locked.check_in_place()

  // The bag may have filled since that order, and the pump may have obeyed it, so it isn't
  // repeated.
  if state.pump is :filling(_, fill) {
    announce(["{Notice.still_under_way(fill.order())}"], Clock.now())
  }

  listener = net.listen_at(home.socket())
  var keeper = Keeper { home: locked, site, state }
  with Inbox = mailbox.new() {
    _ = tasks.all(() => keeper.work(), () => follow_input(), () => serve(listener))
  }
}

fn Keeper.work(edit self) {
  while not tasks.is_canceled() {
    // Messages that arrive together share one save.
    var calls = List<(mailbox.Ticket, Message)>()
    if tasks.limit_waits(tick, () => mailbox.receive(Inbox)) is some(call) { calls.push(call) }
    if tasks.is_canceled() { return }
    while Inbox.try_receive() is some(call) { calls.push(call) }

    // A signal mustn't come between saving an order and printing it.
    tasks.uncanceled(forever, () => @take_turn(calls))
  }
}

// Nothing is answered or announced until it's saved.
fn Keeper.take_turn(edit self, calls: [(mailbox.Ticket, Message)]) {
  claim if succeeds {
    @state == old @state
      or (last LockedFolder.save(_, saved) returned _ and identical(saved, @state))
  }

  // However a turn goes, it ends with every watched vessel that's in danger in the queue.
  claim if succeeds {
    any Clock.now() returned time { @state.leaves_out_none_in_danger(@site, time) }
  }

  claim before LockedFolder.save(_, _) { io.write_stdout never called and Inbox.reply never called }
  claim before io.write_stdout(_) { LockedFolder.save never failed }
  claim before Inbox.reply(_, _) { LockedFolder.save never failed }

  // Nor is anything answered until the news is out, so `ok` to a `fill` comes after its order.
  claim before Inbox.reply(_, _) { announce returned _ and io.write_stdout never failed }

  // A worker whose folder was replaced gives no order and no answer.
  claim before announce(_, _) { last LockedFolder.check_in_place returned _ }

  now = Clock.now()
  before = copy @state
  var news = @state.request_watched(@site, now), refusals = List<Refusal?>()
  for (_, message) in calls {
    invariant @state.leaves_out_none_in_danger(@site, now)

    refusals.push(@hear(message, now, edit news))
  }

  news.append(@state.advance(@site, now))
  if @state != before { @home.save(@state) }

  // This comes after the save, which counts for nothing if the folder was replaced meanwhile.
  @home.check_in_place()
  announce(news.map(notice => "{notice}") + @new_alarms(now), now)
  for at, (ticket, _) in calls { Inbox.reply(ticket, refusals[at]) }
}

// A vessel joins before the next message is heard, so it doesn't matter which ones share a turn.
fn Keeper.hear(edit self, message: Message, now: Moment, edit news: List<Notice>) -> Refusal? {
  // A refusal leaves no trace, and an accepted `fill` adds its order to the news, which only grows.
  claim if result is not none { identical(self, old self) and news == old news }
  claim (old news).is_prefix_of(news)
  claim if result is none and message is :fill(name) {
    @state.pump is :filling(_, fill)
      and fill.request.name() == name
      and news.has(:order(fill.order()))
  }

  news.append(@state.apply(@site, message, now) catch refusal { return refusal })
  news.append(@state.request_watched(@site, now))
  none
}

fn Keeper.new_alarms(edit self, now: Moment) -> List<Text> {
  lines = alarms.current(@site, @state, now).map(alarm => "{alarm}")
  fresh = lines.filter(line => not @raised.has(line))
  @raised = Set.of(lines)
  fresh
}

fn announce(lines: [Text], now: Moment) {
  if lines.is_empty() { return }
  io.write_stdout(lines.map(line => "{time.format_ms(now)} {line}\n").join(""))
}

// Returns none once the message is accepted and saved. Fails if the worker is stopping.
fn submit(line: [u8]) -> Refusal? {
  message = messages.parse(line) catch refusal { return refusal }
  mailbox.call(Inbox, message)
}

// The worker outlasts its input, since levels go on falling.
fn follow_input() {
  var lines = streams.LineReader.new(line_protocol.max_line_bytes)
  {
    loop {
      has_line = lines.next(() => io.read_stdin_chunk()) catch streams.LineTooLong(long) {
        refuse_line(long.number, :too_long)
        continue
      }

      if not has_line { return }
      if submit_input(lines) is some(refusal) { refuse_line(lines.number, refusal) }
    }
  } catch e {
    if not tasks.is_canceled() { io.print_error("helium: no more input can be read: {e}") }
  }
}

fn submit_input(lines: streams.LineReader) -> Refusal? {
  line = lines.line().strip_prefix(byte_order_mark) else lines.line()
  if line.trim().is_empty() { return none }

  // As on the socket, `bag 36` may be all that came of `bag 36000` before its writer died.
  if not lines.line_with_ending().ends_with("\n") { return :cut_off }
  submit(line)
}

fn refuse_line(number: Size, refusal: Refusal) {
  io.print_error("helium: line {number} is refused: {refusal}")
}

// Each caller has its own task, so a meter that stays connected or stalls holds up nobody else. The
// pool's default size leaves file descriptors spare for saving.
fn serve(listener: net.Conn) {
  tasks.workers(
    () => listener.next_client(),
    caller => line_protocol.answer(caller, line => submit(line)),
  )
}
