import cli
import io
import sockets
import system
import time
import ./folder { Folder }
import ./line_protocol
import ./status
import ./worker

// Groups liquid helium refills into runs. FOLDER holds site.json, which describes the equipment.
type Command =
  | run(folder: cli.File)  // run the worker, which also reads messages from standard input
  | send(folder: cli.File, message: Words)  // give the running worker a message
  | status(folder: cli.File)  // show the supplies, the queue and the alarms
  | report(folder: cli.File, Report)  // show each group's use, in litres of liquid
  | check(folder: cli.File)  // check that a worker could start with site.json as it is

data Report {
  month: time.YearMonth?,  // only this month, in UTC
}

Command is cli.Cli
Report is cli.Cli { month as "--month YYYY-MM" }

type Words = List<Text>
  where it.size > 0 and it.all(word => not word.contains("\n")), "must be one line"

fn check(home: Folder) {
  site = home.read_site()
  _ = home.read_station(site)
  count = site.vessels.size
  io.write_stdout("site.json is valid, and has {count.with_noun("vessel", "vessels")}\n")
}

fn show_status(home: Folder) {
  site = home.read_site()
  io.write_stdout(status.describe(site, home.read_station(site), Clock.now()))
}

fn show_report(home: Folder, month: time.YearMonth?) {
  io.write_stdout(home.read_station(home.read_site()).ledger.report(month))
}

fn perform(command: Command) {
  match command {
    :run(home) => {
      _ = sockets.until_signal([:int, :term, :hup], 5s, () => worker.run(Folder {
        path: home.path(),
      }))
    }
    :send(home, words) => line_protocol.send(Folder { path: home.path() }.socket(), words.join(" "))
    :status(home) => show_status(Folder { path: home.path() })
    :report(home, report) => show_report(Folder { path: home.path() }, report.month)
    :check(home) => check(Folder { path: home.path() })
  }
}

fn main() -> u8 {
  command = cli.read<Command>("helium") catch e { return cli.report(e) }
  perform(command) catch e {
    code: u8 = match e {
      line_protocol.Refused(_) => 1
      line_protocol.Unanswered(_) => 3
      else => 2
    }

    return io.report(code, "helium: {system.unquoted_line("{e}")}")
  }

  0
}
