// reconciler check FILE
//
// Keeps the declared number of each service's copies running across several hosts.
import cli
import io
import settings
import system
import ./declaration { Declaration, Mistake }

// Keeps the declared number of each service's copies running across several hosts.
data Options { command: Command }

type Command =
  | check(file: cli.File)  // look for mistakes in a declaration

Options is cli.Cli { command as "COMMAND" }

fn read_declaration() -> Declaration {
  file = settings.load(() => {
    :check(named) = cli.given<Options>().command
    settings.read_json<declaration.File>(named.path())
  }) catch e {
    fail Mistake { message: "{e}" }
  }

  Declaration.from_file(file)
}

fn check() -> u8 {
  declared = read_declaration()
  hosts = declared.hosts.size.with_noun("host", "hosts")
  services = declared.services.size.with_noun("service", "services")
  Console.print("The declaration is valid, with {hosts} and {services}.")
  0
}

fn main() -> u8 {
  _ = cli.read<Options>("reconciler") catch e { return cli.report(e) }
  check() catch e {
    io.report(2, "reconciler: {system.unquoted_line(e.message)}")
  }
}
