import cli
import io
import system
import ./folder { Folder }

// Groups liquid helium refills into runs. FOLDER holds site.json, which describes the equipment.
type Command =
  | check(folder: cli.File)  // check site.json

Command is cli.Cli

fn check(home: Folder) {
  count = home.read_site().vessels.size
  io.write_stdout("site.json is valid, and has {count.with_noun("vessel", "vessels")}\n")
}

fn perform(command: Command) {
  match command {
    :check(home) => check(Folder { path: home.path() })
  }
}

fn main() -> u8 {
  command = cli.read<Command>("helium") catch e { return cli.report(e) }
  perform(command) catch e { return io.report(2, "helium: {system.unquoted_line("{e}")}") }
  0
}
