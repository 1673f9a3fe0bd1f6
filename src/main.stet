// themes FIRST SECOND
//
// Reads the two readers' folders and any decisions, and prints the report. No other module touches
// the outside world.
import cli
import io
import printf
import system
import ./answers { Answers }
import ./consultation { Consultation, Incomparable }
import ./decisions_file { Remark }
import ./folders { Folder, is_backup, is_response }
import ./report { Layout, Section }
import ./response { Response }
import ./theme_list
import ./warnings
import ./wrapping { Width }

// Gathers and compares the themes that two readers marked in the same responses. FIRST and SECOND
// are the readers' folders, with a text file for each response. Mark a passage {parking>like
// this<parking}, and name a subtheme as in parking/cost.
data Options {
  first: cli.File,
  second: cli.File,
  show: List<Section>,   // print only this section
  theme: List<Text>,     // print only this theme and its subthemes
  decisions: cli.File?,  // give final counts from this list of questions, answered yes or no
  width: Width?,         // wrap long lines to N characters
}

Options is cli.Cli {
  first as "FIRST",
  second as "SECOND",
  show as "--show",
  theme as "--theme NAME",
  decisions as "--decisions FILE",
  width as "--width N"
}

const exit_incomparable: u8 = 1
const exit_bad_input: u8 = 2
const exit_output_lost: u8 = 3

// A run that ends early, with a line for each thing that the user needs to know.
data Failure { exit_code: u8, messages: List<Text> }

fn bad_input(take messages: List<Text>) -> Failure {
  Failure { exit_code: exit_bad_input, messages }
}

fn file_in(folder: Path, name: Str) -> Path { "{folder}/{name}" }

spec fn was_read(folder: Path, name: Str, text: Str) -> Bool {
  any io.read_text(from, _) returned contents { from == file_in(folder, name) and contents == text }
}

fn read_folder(reader: Str, path: Path) -> Folder {
  // Only hidden names and backups are skipped, and a file that can't be read stops the run.
  claim if succeeds {
    any io.list_names(listed) returned listing {
      listed == path and every name: Text { result.files.has(name) == is_response(name, listing) }
    }
  }

  claim if succeeds {
    any io.list_names(listed) returned listing {
      listed == path
        and result.backups
          == listing.filter(name => not name.starts_with(".") and is_backup(name, listing))
    }
  }

  claim if succeeds { io.read_text never failed }
  claim if succeeds {
    every name, text in result.files { was_read(path, name, text) }
  }

  var files = Map<Text, Text>(), backups = List<Text>()
  names = io.list_names(path)
  known = Set.of(names)
  for done, name in names {
    invariant every each: Text {
      files.has(each) == (names[..done].has(each) and is_response(each, names))
    }

    invariant backups
      == names[..done].filter(each => not each.starts_with(".") and is_backup(each, names))

    match folders.kind_of(name, known) {
      :hidden => {}
      :backup => backups.push(name)
      :response => files[name] = io.read_text(file_in(path, name))
    }
  }

  Folder { reader: printf.replace_control_chars(reader), files, backups }
}

fn read_consultation(options: Options) -> Consultation {
  claim if succeeds { result.responses.all_distinct(response => response.name) }

  // A folder would agree with itself perfectly.
  if io.is_same_file(options.first.path(), options.second.path()) {
    fail bad_input(["FIRST and SECOND are the same folder"])
  }

  (first, second) = folders.reader_names(options.first.text(), options.second.text())
  Consultation(read_folder(first, options.first.path()), read_folder(second, options.second.path()))
}

fn located(file: cli.File, remarks: [Remark]) -> List<Text> {
  remarks.map(remark => "{file.text()}:{remark.line}: {remark.text}")
}

// Returns the answers, and a warning for each line that was ignored. With no file, nothing is
// answered.
fn read_decisions(given: cli.File?, responses: [Response]) -> (Answers, List<Text>) {
  proved require responses.all_distinct(response => response.name)

  file = given else return (Answers(), [])
  text = io.read_text(file.path()) catch e { fail bad_input([e.unquoted()]) }

  settled = decisions_file.settle(responses, decisions_file.parse(text)) catch e {
    fail bad_input(located(file, e.faults))
  }

  (settled.answers, located(file, settled.warnings))
}

fn tell(message: Str) { Log.line("themes: {system.unquoted_line(message)}") }

// A response may hold escape codes, which a terminal would obey. A file or a pipe gets every byte.
fn print_report(text: Str) {
  is_terminal = Terminal.is_terminal(:output)
  io.with_stdout(print => {
    if is_terminal {
      for line in text.lines() { print(printf.replace_control_chars(line) + "\n") }
    } else {
      print(text)
    }
  })
}

fn run(options: Options) {
  consultation = read_consultation(options) catch e {
    fail match e {
      Failure(failure) => failure
      Incomparable(found) => Failure { exit_code: exit_incomparable, messages: found.problems }
      io.Error(error) => bad_input([error.unquoted()])
    }
  }

  (answers, ignored) = read_decisions(options.decisions, consultation.responses)
  themes = theme_list.choose(theme_list.used_in(consultation.responses), options.theme) catch e {
    fail bad_input(["nobody marked the theme \"{e.name}\""])
  }

  for warning in warnings.about(consultation) + ignored { tell("warning: {warning}") }

  layout = Layout {
    sections: report.choose_sections(options.show),
    shows_final_counts: options.decisions is not none,  // The file needn't answer anything yet.
    width: options.width,
  }

  print_report(report.write(consultation, themes, answers, layout)) catch e {
    fail Failure { exit_code: exit_output_lost, messages: ["the report is incomplete: {e.text()}"] }
  }
}

// cli keeps only an option's last value. It can refuse repeats only for all options at once, and
// for a List its help would say that the option can be repeated.
fn repeats_decisions() -> Bool {
  arguments = Env.args()
  options = arguments[..arguments.find_where(each => each == "--") else arguments.size]
  options.count(each => each.cut('=').0 == "--decisions") > 1
}

pub fn main() -> u8 {
  options = cli.read<Options>("themes") catch e { return cli.report(e) }
  if repeats_decisions() {
    return cli.report(cli.invalid("themes", "--decisions can be given only once"))
  }

  run(options) catch failure {
    for message in failure.messages { tell(message) }
    return failure.exit_code
  }

  0
}
