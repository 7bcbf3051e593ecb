// The command line and the files. No other module uses a port.
import cli
import file_trees
import io
import system
import ./amendments { Amended }
import ./conflicts
import ./decisions { Decision, stay_plates }
import ./input
import ./ledger { Rules }
import ./outages
import ./pairing
import ./passages { Sifted }
import ./plates
import ./readings
import ./report { DecisionReport, RepeatReport, Report }
import ./rulings
import ./tariff
import ./timeline { Timeline }

// All that's ever written is a report that's true to what `pair_up` and the reviewers decided.
claim before save(_, saved, reviewed, repeat_report) {
  any pairing.pair_up(lot, _, ruled) returned outcome {
    saved.is_true_to(lot, outcome) and any amendments.apply(_, decisions) returned amended {
      (any passages.set_aside(given, window, _) returned sifted {
        given == amended.kept
          and lot.readings == sifted.kept
          and if repeat_report is some(file) {
            window is not none and file.is_true_to(sifted.repeats)
          } else {
            window is none
          }
      })
        and if reviewed is some(files) {
          files.is_true_to(lot, ruled.stays, amended.discarded)
        } else {
          decisions.is_empty()
        }
    }
  }
}

// The pairing goes by just what the command line and its files say. So no outage, reading, band or
// decision is lost or altered between its parser and the claims of `apply`, `set_aside` and
// `pair_up`.
claim before pairing.pair_up(_, rules, _) {
  any cli.read<Options>(_, _, _, _, _) returned options {
    (options.outages is not some(file) or has_outages(file, rules.outages))
      and has_tariff(options.tariff, rules.tariff)
      and rules.long_stay == options.long_stay
  }
}

claim before amendments.apply(all, decisions) {
  any cli.read<Options>(_, _, _, _, _) returned options {
    has_readings(options, all) and any load_decisions(files) returned loaded {
      identical(files, options.decisions) and loaded == decisions
    }
  }
}

claim before passages.set_aside(given, window, decisions) {
  (any cli.read<Options>(_, _, _, _, _) returned options { window == options.repeat_window })
    and any amendments.apply(_, applied) returned amended {
      given == amended.kept and decisions == applied
    }
}

// Nothing is paired, and so nothing is written, unless every decision is carried out.
claim before pairing.pair_up(lot, rules, ruled) {
  any amendments.apply(all, decisions) returned amended {
    conflicts.are_sound(decisions, all)
      and (any passages.set_aside(given, _, _) returned sifted {
        given == amended.kept and lot.readings == sifted.kept
      })
      and ruled.carry_out(decisions, lot, rules.tariff)
      and rulings.bill_nobody_twice(ruled.stays, lot)
  }
}

spec fn has_outages(file: cli.File, listed: [outages.Outage]) -> Bool {
  any io.read_text(path, _) returned text {
    path == file.path() and outages.parse(text) returns parsed and parsed == listed
  }
}

spec fn has_readings(options: Options, listed: [readings.Reading]) -> Bool {
  any io.read_text(path, _) returned text {
    path == options.readings.path()
      and readings.parse(text, options.is_reviewed()) returns parsed
      and parsed == listed
  }
}

spec fn has_decisions(files: [cli.File], listed: [Decision]) -> Bool {
  (every file in files { has_all_of(file, listed) }) and every decision in listed {
    any file in files { is_from(file, decision) }
  }
}

spec fn has_all_of(file: cli.File, listed: [Decision]) -> Bool {
  any io.read_text(path, _) returned text {
    path == file.path()
      and decisions.parse(file.text(), text) returns parsed
      and every decision in parsed { listed.has(decision) }
  }
}

spec fn is_from(file: cli.File, decision: Decision) -> Bool {
  any io.read_text(path, _) returned text {
    path == file.path()
      and decisions.parse(file.text(), text) returns parsed
      and parsed.has(decision)
  }
}

spec fn has_tariff(file: cli.File, prices: tariff.Tariff) -> Bool {
  any io.read_text(path, _) returned text {
    path == file.path() and tariff.parse(text) returns parsed and parsed == prices
  }
}

claim never uses files except [files.read, save]

// Pairs a parking lot's entry and exit readings into stays.
data Options {
  readings: cli.File,         // CSV of time, direction, plate, confidence and optionally id
  confusions: cli.File,       // CSV of first, second: characters that are easily confused
  tariff: cli.File,           // CSV of up_to_minutes, fee
  outages: cli.File?,         // CSV of start, end: when a gate was out of order
  decisions: List<cli.File>,  // CSV of what reviewers decided
  long_stay: Duration = 16h,  // a longer stay goes to review
  repeat_window: Duration?,   // count a plate once if a gate reads it again within this time

  // a new folder for firm.csv, review.csv and unmatched.csv,
  // plus decided.csv and discarded.csv with --decisions,
  // and repeats.csv with --repeat-window
  out: cli.File,
}
  where long_stay > 0s, "--long-stay must be more than 0",
    repeat_window is not some(window) or 0s < window <= 60s,
    "--repeat-window must be more than 0 and at most 60 seconds"

Options is cli.Cli {
  readings as "READINGS"
  confusions as "--confusions FILE"
  tariff as "--tariff FILE"
  outages as "--outages FILE"
  decisions as "--decisions FILE"
  out as "--out FOLDER"
}

fn Options.is_reviewed(self) -> Bool { not @decisions.is_empty() }

// The ways that a file can fail a run. Each one holds the message for the user.
type Failure = invalid_input(Text) | read_failed(Text) | write_failed(Text)

fn load<T: Owned>(file: cli.File, parse: fn(Str) -> T fails input.Invalid) -> T {
  text = io.read_text(file.path()) catch e { fail Failure.read_failed(e.unquoted()) }
  parse(text) catch e { fail Failure.invalid_input("{file.text()}: {e.message}") }
}

// Line numbers shift, so a decision can't name a reading by one.
fn load_readings(options: Options) -> List<readings.Reading> {
  claim if succeeds { has_readings(options, result) }
  claim if succeeds { readings.is_in_time_order(result) }

  load(options.readings, text => readings.parse(text, needs_ids: options.is_reviewed()))
}

fn load_decisions(files: [cli.File]) -> List<Decision> {
  claim if succeeds { has_decisions(files, result) }
  claim if succeeds and files.is_empty() { result.is_empty() }

  var loaded = List<Decision>()
  for file in files {
    loaded.append(load(file, text => decisions.parse(file.text(), text)))
  }

  loaded
}

// The folder appears whole or not at all, so one run's bills are never beside another's review
// list. It replaces nothing, so an input or a reviewer's notes can't be lost.
fn save(folder: cli.File, files: Report, reviewed: DecisionReport?, repeat_report: RepeatReport?) {
  options = system.TreeOptions {
    max_total_bytes: Size.largest(),
    mode: 0o666,
    allow_empty_target: true,
  }

  file_trees.save_tree_with(folder.path(), options, tree => {
    tree.add_file("firm.csv", fill: add => add(files.firm.text))
    tree.add_file("review.csv", fill: add => add(files.review.text))
    tree.add_file("unmatched.csv", fill: add => add(files.unmatched.text))
    if reviewed is some(more) {
      tree.add_file("decided.csv", fill: add => add(more.decided_stays.text))
      tree.add_file("discarded.csv", fill: add => add(more.discarded.text))
    }

    if repeat_report is some(more) {
      tree.add_file("repeats.csv", fill: add => add(more.repeats.text))
    }
  }) catch e {
    fail Failure.write_failed("can't create {folder.text()}: {e}")
  }
}

fn run(options: Options) {
  confusions = load(options.confusions, plates.parse_confusions)
  rules = Rules {
    tariff: load(options.tariff, tariff.parse),
    outages: if options.outages is some(file) { load(file, outages.parse) } else { [] },
    long_stay: options.long_stay,
  }

  all = load_readings(options)
  decisions = load_decisions(options.decisions)
  conflicts.check(decisions, all)

  Amended { kept: amended, discarded } = amendments.apply(all, decisions)
  Sifted { kept, repeats } = passages.set_aside(amended, options.repeat_window, decisions)
  lot = Timeline.new(kept, confusions, stay_plates(decisions))
  ruled = rulings.of(decisions, lot, rules.tariff)

  files = report.of(lot, pairing.pair_up(lot, rules, ruled), rules.tariff)
  reviewed = if options.is_reviewed() {
    report.of_decisions(decisions, lot, ruled.stays, discarded)
  } else {
    none
  }

  repeat_report = if options.repeat_window is none { none } else { report.of_repeats(repeats) }

  save(options.out, files, reviewed, repeat_report)
  Console.print(files.summary)
  if reviewed is some(more) { Console.print(more.summary) }
  if repeat_report is some(more) { Console.print(more.summary) }
}

fn report_error(exit_code: u8, message: Str) -> u8 {
  io.report(exit_code, "pair-stays: {system.unquoted_line(message)}")
}

fn main() -> u8 {
  // A second --outages would otherwise replace the first, whose stays would then be billed.
  options = cli.read<Options>("pair-stays", reject_repeats: true) catch e { return cli.report(e) }
  run(options) catch failure {
    return match failure {
      decisions.Refusal(refusal) => report_error(1, refusal.message)
      Failure(:invalid_input(message)) => report_error(1, message)
      Failure(:read_failed(message)) => report_error(2, message)
      Failure(:write_failed(message)) => report_error(3, message)
    }
  }

  0
}
