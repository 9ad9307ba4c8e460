// survey --rules FILE [options] FOLDER...
import cli
import file_details
import io
import settings
import sockets
import system
import ./budget { Budget, Meter }
import ./cleanup { Verdict, due_verdict }
import ./endings { Endings }
import ./finder
import ./names { printable_message }
import ./numbers { Numbers }
import ./places { Places }
import ./report {
  Addition, Unit, hide_numbers, spares_ending, states_verdict, with_additions, write_report,
}
import ./rules { Rules, RulesFile }
import ./walk { has_weighed_numbers, survey_folders }

// The survey changes no file.
claim never uses files except [files.read]

// All that it prints is the masked report, the help, and errors.
claim never uses Stdout except [print_report, cli.read, cli.report]
claim never uses Log except [refuse, report_lost_output, cli.report, load_rules]

// What's printed has none of the survey's numbers, and those are all that were weighed.
claim before io.write_stdout(bytes) {
  last survey_folders returned survey
    and has_weighed_numbers(survey.numbers)
    and not survey.numbers.appear_in(bytes)
}

// Nothing is refused once a text has been searched, so no refusal can have a matched number.
claim before refuse(_) { finder.weigh_as never called }

// Nothing reads a surveyed file behind the budget's back.
claim never uses Disk.read_at except [Meter.read, load_rules]
claim never uses Fs.read except [Meter.read, load_rules]

// There's one meter, and it has the budget that the command line gave.
claim before Meter.start(budget) {
  Meter.start never called and last Options.budget returned budget
}

// The survey leaves out what the command line says.
claim before survey_folders(skip: skip) {
  last Options.endings returned given and identical(skip, given)
}

// It keeps places if the command line asks for them, and up to the limit that it gives.
claim before survey_folders(places: places) {
  last Options.places returned given and identical(places, given)
}

// Of the surveyed files, only those that are given to Folder.open are opened. The others here open
// folders.
claim never uses Disk.open except [
  io.Folder.open,
  io.Folder.subfolder,
  io.Folder.open_to_read,
  io.Folder.list_names,
  io.is_within,
  file_details.metadata_in,
  load_rules,
]

// After a signal, the search of the text that's already been read has this long to finish.
const time_to_stop = 1m

const exit_bad_usage: u8 = 2
const exit_output_lost: u8 = 4

table exit_code(verdict: Verdict) -> u8 {
  :clean         => 0
  :numbers_found => 1
  :incomplete    => 3
}

// Finds identifying numbers in text files outside their approved folders, without printing them.
// Exits with 0 if all is clean, 1 if numbers were found, and 3 if none were but some files weren't
// checked in full.
data Options {
  folders: Folders,
  rules: cli.File,                 // the office's number shapes, check digits and approved folders
  unit: Unit = :file,              // what the cleanup list ranks
  shows_places: Bool,              // say on which lines the numbers are, and why they count
  skip: Text?,                     // don't open files with these endings, such as jpg,png,tar.gz
  max_bytes: Text = "4G",          // read at most this much in all
  max_file_bytes: Text = "64M",    // read at most this much of each file
  max_entries: Count = 1_000_000,  // look at no more files and folders than this
  max_numbers: Count = 2_000_000,  // keep track of no more numbers than this
  max_places: Count = 2_000_000,   // with --where, keep track of no more places than this
  max_time: Duration = 1h,         // stop reading after this long
}

type Folders = List<cli.File> where it.size > 0
type Count = Int where 1 <= it <= Size.largest()

Options is cli.Cli {
  folders as "FOLDER"
  rules as "--rules FILE"
  unit as "--by"
  shows_places as "--where"
  skip as "--skip ENDINGS"
  max_bytes as "--max-bytes SIZE"
  max_file_bytes as "--max-file-bytes SIZE"
}

fn Options.budget(self) -> Budget {
  claim if succeeds {
    parse_size(@max_bytes) == result.bytes and parse_size(@max_file_bytes) == result.file_bytes
  }

  Budget {
    bytes: parse_size(@max_bytes)
      else fail cli.invalid("survey", "--max-bytes must be a size, such as 500M"),
    file_bytes: parse_size(@max_file_bytes)
      else fail cli.invalid("survey", "--max-file-bytes must be a size, such as 10M"),
    entries: @max_entries,
    numbers: @max_numbers,
    time: @max_time,
  }
}

fn Options.places(self) -> Places? {
  claim result?.limit == if @shows_places { @max_places } else { none }

  if @shows_places { Places.new(@max_places) } else { none }
}

fn Options.endings(self) -> Endings? {
  claim if succeeds { (result is none) == (@skip is none) }
  claim if succeeds and @skip is some(list) { identical(result, Endings.parse(list)) }

  Endings.parse(try @skip)
    else fail cli.invalid("survey", "--skip must be a list of endings, such as jpg,png,tar.gz")
}

fn parse_size(text: Str) -> Count? { Count.of(try settings.SizeBase.binary.parse_size(text)) }

fn load_rules() -> Rules {
  Rules.from_file(settings.load(() => {
    settings.read_json<RulesFile>(cli.given<Options>().rules.path())
  }))
}

fn print_report(text: Str, additions: [Addition], numbers: Numbers) {
  claim before io.write_stdout(bytes) { not numbers.appear_in(bytes) }
  claim before io.write_stdout(bytes) {
    if additions.is_empty() {
      numbers.is_masking_of(bytes, text)
    } else {
      last with_additions(plain, additions) returned whole
        and numbers.is_masking_of(plain, text)
        and numbers.is_masking_of(bytes, whole)
    }
  }

  claim before io.write_stdout(bytes) {
    if spares_ending(additions, text) and bytes.ends_with("clean\n") { text.ends_with("clean\n") }
  }

  claim never uses Stdout except [io.write_stdout]

  // Masking comes first too, so that rows can't unmask a number that two lines spell without them.
  var shown = hide_numbers(text, numbers)
  if not additions.is_empty() {
    shown = hide_numbers(with_additions(shown, additions), numbers)
  }

  io.write_stdout(shown)
}

// A message may quote a path, and so a number.
fn refuse(message: Str) -> u8 {
  io.report(exit_bad_usage, "survey: {system.unquoted_line(printable_message(message))}")
}

fn refuse_command_line(error: cli.Error) -> u8 {
  if error.reason is :help { cli.report(error) } else { refuse("{error}".trim_prefix("survey: ")) }
}

fn report_lost_output(reason: system.FsError) -> u8 {
  io.report(exit_output_lost, "survey: the report is incomplete: {reason}")
}

fn main() -> u8 {
  // The exit codes in README.md.
  claim every survey_folders returned survey {
    if io.write_stdout returned _ {
      result == match due_verdict(survey.locations) {
        :clean => 0
        :numbers_found => 1
        :incomplete => 3
      }
    } else {
      result == 4
    }
  }

  // The report is written, and in one piece, so no number can be split between two.
  claim after survey_folders returned _ { io.write_stdout called }
  claim io.write_stdout.calls.size <= 1

  // Without a survey, all that's left is a refusal or the help.
  claim survey_folders returned _
    or result == 2
    or cli.read<Options> failed cli.Error { reason: :help, .. }

  // The report's last line gives the same verdict, and masking can't turn it into "clean".
  claim before print_report(text, _, _) {
    last survey_folders returned survey and states_verdict(text, due_verdict(survey.locations))
  }

  claim before io.write_stdout(bytes) {
    last survey_folders returned survey
      and (due_verdict(survey.locations) is :clean or not bytes.ends_with("clean\n"))
  }

  options = cli.read<Options>("survey") catch e { return refuse_command_line(e) }
  budget = options.budget() catch e { return refuse_command_line(e) }
  skip = options.endings() catch e { return refuse_command_line(e) }
  places = options.places()
  rules = load_rules() catch e { return refuse("{e}") }
  roots = options.folders.map(folder => folder.path())

  // A signal ends the survey as a spent budget does, so that what was found is still reported.
  (survey, _) = sockets.until_signal(
    [:int, :term, :hup],
    time_to_stop,
    () => survey_folders(roots, rules, budget, skip, places),
  ) catch e {
    return refuse("{e}")
  }

  report = write_report(survey, rules, options.unit)
  print_report(report.text, report.additions, survey.numbers) catch e {
    return report_lost_output(e.reason)
  }

  exit_code(report.verdict)
}
