// The command line: reads the two files, and prints a report or says what went wrong.
import cli
import io
import printf
import ./features { Feature }
import ./findings { Extras }
import ./parser
import ./report
import ./source { SourceFile }
import ./stylesheet { Stylesheet }
import ./zooms { Zoom }

// Works out how a stylesheet draws map features.
data Options { command: Command }

type Command =
  // print each feature's properties
  | resolve(stylesheet: cli.File, features: cli.File, ResolveOptions)
  // list the declarations that never win
  | check(stylesheet: cli.File, features: cli.File, CheckOptions)

data ResolveOptions {
  zoom: Zoom,  // the zoom level
}

data CheckOptions {
  unmatched: Bool,  // also list the declarations that match no feature
  redundant: Bool,  // also list those that only repeat the value that they beat
}

Options is cli.Cli { command as "COMMAND" }
ResolveOptions is cli.Cli { zoom as "-z --zoom LEVEL" }
CheckOptions is cli.Cli

const exit_findings = 1
const exit_bad_input = 2
const exit_lost_output = 3

// A file that can't be read, or has a mistake in it.
data BadInput { message: Text }

fn shown_name(file: cli.File) -> Text { printf.replace_control_chars(file.text()) }

fn read_file(file: cli.File) -> List<u8> {
  io.read(file.path()) catch e { fail BadInput { message: "mapstyle: {e}" } }
}

fn load_stylesheet(file: cli.File) -> (SourceFile, Stylesheet) {
  contents = read_file(file)
  bytes = source.with_line_feeds(contents.strip_prefix("\u{feff}") else contents)
  text = bytes.utf8_lossy()
  {
    if source.find_bad_byte(bytes) is some(offset) {
      fail source.syntax_error(offset, "this isn't valid UTF-8")
    }

    (SourceFile { name: shown_name(file), text }, parser.parse(text))
  } catch mistake {
    fail BadInput { message: mistake.show(shown_name(file), text) }
  }
}

fn load_features(file: cli.File) -> List<Feature> {
  bytes = read_file(file)
  features.parse(bytes) catch e {
    fail BadInput { message: "{shown_name(file)}: {e.public_message()}" }
  }
}

fn run(command: Command) -> u8 {
  match command {
    :resolve(stylesheet_file, features_file, options) => {
      (file, sheet) = load_stylesheet(stylesheet_file)
      all_features = load_features(features_file)
      io.with_stdout(
        add => for feature in all_features {
          add(report.drawing_properties(sheet, feature, options.zoom))
        }
      )

      for line in report.warning_lines(file, sheet, all_features, options.zoom) {
        io.print_error(line)
      }

      0
    }
    :check(stylesheet_file, features_file, options) => {
      (file, sheet) = load_stylesheet(stylesheet_file)
      all_features = load_features(features_file)
      extras = Extras { unmatched: options.unmatched, redundant: options.redundant }
      found = findings.gather(sheet, all_features, extras)
      entries = report.entries(file, sheet, all_features, found.listed)
      io.with_stdout(add => {
        for entry in entries { add(entry) }
        add(report.summary(found.counts))
      })

      if entries.is_empty() { 0 } else { exit_findings }
    }
  }
}

fn main() -> u8 {
  options = cli.read<Options>("mapstyle") catch e { return cli.report(e) }
  run(options.command) catch failure {
    match failure {
      BadInput(bad) => {
        io.print_error(bad.message)
        exit_bad_input
      }
      io.Error(e) => io.report(exit_lost_output, "mapstyle: the output is incomplete: {e}")
    }
  }
}
