// The `streaks` command, which drives the library in src/streaks.
import cli
import io
import ./output
import ./request

// Reports each listener's streak. FILE, or else standard input, is JSON with the rules and the
// plays.
data Options {
  file: cli.File?,
  days: Bool,  // also list every date
  json: Bool,  // print a line of JSON for each listener, with every date
}

Options is cli.Cli { file as "FILE" }

fn read_input(file: cli.File?) -> List<u8> {
  reader = io.reader_or_stdin(file?.path())
  reader.read_all()
}

fn main() -> u8 {
  options = cli.read<Options>("streaks") catch e { return cli.report(e) }
  source = read_input(options.file) catch e { return io.report(2, "streaks: {e}") }
  asked = request.parse(source) catch e { return io.report(1, "streaks: {e}") }
  io.with_stdout(add => {
    for listener in asked.listeners {
      upload = listener.upload(asked.rules)
      if options.json {
        add(output.as_json(listener.name, upload))
      } else {
        add(output.as_text(listener.name, upload, lists_days: options.days))
      }
    }
  }) catch e {
    return io.report(3, "streaks: the output is incomplete: {e}")
  }

  0
}
