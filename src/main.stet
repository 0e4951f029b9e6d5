import cli
import io
import sockets
import system
import ./folder { Folder }
import ./line_protocol
import ./worker

// Groups liquid helium refills into runs. FOLDER holds site.json, which describes the equipment.
type Command =
  | run(folder: cli.File)  // run the worker, which also reads messages from standard input
  | send(folder: cli.File, message: Words)  // give the running worker a message
  | check(folder: cli.File)  // check site.json

Command is cli.Cli

type Words = List<Text>
  where it.size > 0 and it.all(word => not word.contains("\n")), "must be one line"

fn check(home: Folder) {
  count = home.read_site().vessels.size
  io.write_stdout("site.json is valid, and has {count.with_noun("vessel", "vessels")}\n")
}

fn perform(command: Command) {
  match command {
    :run(home) => {
      _ = sockets.until_signal([:int, :term, :hup], 5s, () => worker.run(Folder {
        path: home.path(),
      }))
    }
    :send(home, words) => line_protocol.send(Folder { path: home.path() }.socket(), words.join(" "))
    :check(home) => check(Folder { path: home.path() })
  }
}

fn main() -> u8 {
  command = cli.read<Command>("helium") catch e { return cli.report(e) }
  perform(command) catch e {
    code: u8 = match e {
      line_protocol.Refused(_) => 1
      line_protocol.Unanswered(_) => 3
      else => 2
    }

    return io.report(code, "helium: {system.unquoted_line("{e}")}")
  }

  0
}
