// goldloop [--depth N] [--effort N] FILE...
import cli
import io
import printf
import ./gaps { find_gaps }
import ./ledger { Findings }
import ./reach { Reach }
import ./reader { BadWorld, WorldFile, read_world }
import ./report { report }
import ./search { search }

// Finds repeatable ways of turning coins into more coins in a game world's shops and recipes.
//
// Exits with 0 if there are none, 1 for an endless loop, 2 if the world couldn't be checked, and 3
// if every route depends on limited stock.
data Options {
  files: Files,        // the world's data files
  depth: Size = 8,     // follow chains of up to N recipes
  effort: Size = 200,  // try up to N ways around rival standings and scarce stock
}

type Files = List<cli.File> where it.size > 0

Options is cli.Cli {
  files as "FILE", depth as "-d --depth N", effort as "--effort N"
}

table Verdict | exit_code: u8 {
  clean       | 0
  endless     | 1
  limited     | 3
  not_checked | 2
}

fn verdict_on(findings: Findings) -> Verdict {
  spec has_loop = findings.endless.size > 0
  spec has_doubt = findings.too_large.size + findings.unfinished.size > 0

  // Nothing hides an endless loop, and neither a route nor a doubt passes for a clean world.
  claim (result.exit_code == 1) == has_loop
  claim (result.exit_code == 0) == not (has_loop or has_doubt or findings.limited.size > 0)
  claim (result.exit_code == 2) == (has_doubt and not has_loop)
  claim (result.exit_code == 3) == (findings.limited.size > 0 and not (has_loop or has_doubt))

  if not findings.endless.is_empty() {
    :endless
  } else if not findings.too_large.is_empty() or not findings.unfinished.is_empty() {
    :not_checked
  } else if not findings.limited.is_empty() {
    :limited
  } else {
    :clean
  }
}

fn run(options: Options) -> Verdict {
  files =
    options.files.map(file => WorldFile { name: file.text(), text: io.read_text(file.path()) })
  world = read_world(files)
  reach = Reach { depth: options.depth, effort: options.effort }
  findings = search(world, reach)
  gaps = find_gaps(world, findings, reach)
  io.write_stdout(report(world, findings, gaps, options.depth))
  verdict_on(findings)
}

fn print_error(message: Str) { io.print_error(printf.replace_control_chars(message)) }

fn main() -> u8 {
  options = cli.read<Options>("goldloop") catch e { return cli.report(e) }
  verdict = run(options) catch e {
    match e {
      BadWorld(bad) => for mistake in bad.mistakes {
        print_error("{mistake.source.place()}: {mistake.message}")
      }
      io.Error(error) => print_error("goldloop: {error.unquoted()}")
    }

    Verdict.not_checked
  }

  verdict.exit_code
}
