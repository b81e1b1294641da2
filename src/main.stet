// linhash [SCRIPT]
//
// Reads a whole script, and then plays it on a simulated cluster.
import cli
import io
import printf
import system
import ./display
import ./gauge { Capacity }
import ./network { Faults, Percent }
import ./script { Line, Mistake }
import ./simulation { News, Simulation, Stalled }

// Plays a script on simulated record servers that grow by linear hashing. Its lines are
// `put CLIENT KEY VALUE`, `get CLIENT KEY`, `delete CLIENT KEY`, `scan CLIENT [KEYS [VALUES]]`,
// `retire CLIENT`, `restart server NUMBER`, `restart client NAME`, `restart coordinator` and
// `show`. A key may have a range, as in page{1..20}, and commands that are joined by `;` start
// together. A scan lists the records whose whole key matches KEYS and whose whole value matches
// VALUES, where `*` stands for any run of characters, or none. A pattern that's left out matches
// everything. `retire` dismisses a client once its earlier commands are done. Its records stay, and
// its name is free for a new client.
data Options {
  script: cli.File?,       // the script to play, or else standard input
  capacity: Capacity = 4,  // how many records fit in a bucket
  lose: Percent = 0,       // the chance that a message is lost
  repeat: Percent = 0,     // the chance that a message comes again later
  crash: Percent = 0,      // the chance that a message's recipient restarts
  seed: Int = 1,           // decides every delay and fault
  quiet: Bool,             // print only the state and scans' answers
  trace: Bool,             // print every message too
} where not (quiet and trace), "--quiet and --trace can't be used together"

Options is cli.Cli {
  script as "SCRIPT",
  lose as "--lose PERCENT",
  repeat as "--repeat PERCENT",
  crash as "--crash PERCENT"
}

data Step { text: Text, line: Line }
data BadLine { number: Int, mistake: Mistake }

fn read_script(file: cli.File?) -> List<Step> {
  var steps = List<Step>(), number = 0
  io.reader_or_stdin(file?.path()).each_line(piece => {
    // `each_line` has taken off an LF or a CR LF, but a CR alone ends a line too.
    for bytes in piece.split('\r') {
      number += 1
      parsed = script.parse_line(bytes) catch mistake { fail BadLine { number, mistake } }
      if parsed is some(line) { steps.push(Step { text: bytes.trim().utf8_lossy(), line }) }
    }
  })

  steps
}

fn is_shown(news: News, options: Options) -> Bool {
  match news {
    :scanned(_) => true
    :delivered(_, _) | :lost(_, _) => options.trace
    else => not options.quiet
  }
}

fn print_news(tick: Int, news: News, options: Options, print: fn([u8]) fails io.Error) {
  line = display.news_line(news)
  print(safe_line(if options.quiet { line } else { "{"{tick}".pad_start(6)}  {line}" }))
  if news is :scanned(listing) {
    for record in display.record_list(listing.records) { print("  {record}\n") }
  }
}

fn play(steps: [Step], options: Options, print: fn([u8]) fails io.Error) {
  faults = Faults { lose: options.lose, repeat: options.repeat, crash: options.crash }
  var simulation = Simulation(options.capacity, faults, options.seed)
  for step in steps {
    match step.line {
      :show => print("\n{display.state(simulation.cluster)}\n")
      :commands(commands) => {
        if not options.quiet { print(safe_line("> {step.text}")) }
        simulation.run(commands, (tick, news) => if is_shown(news, options) {
          print_news(tick, news, options, print)
        })
      }
    }
  }

  if steps.last()?.line != :show { print("\n{display.state(simulation.cluster)}\n") }
  print(display.totals(simulation))
}

// A script's words could otherwise send escapes to the terminal.
fn safe_line(text: Str) -> Text { printf.replace_control_chars(text) + "\n" }

fn report_error(exit_code: u8, message: Str) -> u8 {
  io.report(exit_code, "linhash: {system.unquoted_line(message)}")
}

fn main() -> u8 {
  options = cli.read<Options>("linhash") catch e { return cli.report(e) }
  steps = read_script(options.script) catch e {
    return match e {
      BadLine(bad) => report_error(2, "line {bad.number}: {bad.mistake.message}")
      io.Error(error) => report_error(2, "{error}")
    }
  }

  io.with_stdout(print => play(steps, options, print)) catch e {
    return match e {
      Stalled(_) => report_error(
        1,
        "gave up, as nothing got done for {simulation.patience.with_commas()} ticks",
      )
      io.Error(error) => report_error(3, "the output is incomplete: {error}")
    }
  }

  0
}
