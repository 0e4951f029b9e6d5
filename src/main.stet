import cli
import io
import sockets
import system
import ./folder { Folder }
import ./worker

// Groups liquid helium refills into runs. FOLDER holds site.json, which describes the equipment.
type Command =
  | run(folder: cli.File)    // run the worker, which also reads messages from standard input
  | check(folder: cli.File)  // check site.json

Command is cli.Cli

fn check(home: Folder) {
  count = home.read_site().vessels.size
  io.write_stdout("site.json is valid, and has {count.with_noun("vessel", "vessels")}\n")
}

fn perform(command: Command) {
  match command {
    :run(home) => {
      _ = sockets.until_signal([:int, :term, :hup], 5s, () => worker.run(Folder {
        path: home.path(),
      }))
    }
    :check(home) => check(Folder { path: home.path() })
  }
}

fn main() -> u8 {
  command = cli.read<Command>("helium") catch e { return cli.report(e) }
  perform(command) catch e { return io.report(2, "helium: {system.unquoted_line("{e}")}") }
  0
}
