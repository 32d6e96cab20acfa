// dinos: keeps a quarry's inventory of bones, and the fewest animals that could account for them.
import cli
import ./anatomy { Bone, Kind }

// Counts the dinosaurs in a quarry.
data Options { command: Command }

type Command =
  | bones  // list the names of the bones

Options is cli.Cli { command as "COMMAND" }

fn main() -> u8 {
  options = cli.read<Options>("dinos") catch e { return cli.report(e) }
  match options.command {
    :bones => for kind in Kind.all {
      names = Bone.all.filter(bone => bone.kind == kind).map(bone => bone.name)
      Console.print("{kind.name}: {names.join(" ")}")
    }
  }

  0
}
