import cli
import glue
import io
import json
import system
import ./export
import ./job
import ./nesting { Effort }
import ./order
import ./picture
import ./plan { Plan }
import ./report
import ./search { Tries }

type Format = text | json | svg

// Nests garment pieces along a roll of cloth, and compares that with packing their bounding boxes.
data Options {
  file: cli.FileOrDash,    // the order, in JSON, or - for standard input
  format: Format = :text,  // what to print
  tries: Tries?,           // how many orders of the pieces to try
  seed: u64 = 1,           // another seed tries other orders
}

Options is cli.Cli { file as "ORDER", format as "--format" }

table Exit   | code: u8 {
  bad_order  | 1
  unreadable | 2
  no_output  | 3
  old_module | 4
}

fn stop(exit: Exit, message: Str) -> u8 {
  io.report(exit.code, "nest: {system.unquoted_line(message)}")
}

fn render(cutting_plan: Plan, format: Format) -> Text {
  match format {
    :text => report.text(cutting_plan)
    :json => export.text(cutting_plan)
    :svg => picture.text(cutting_plan)
  }
}

fn main() -> u8 {
  options = cli.read<Options>("nest") catch e { return cli.report(e) }
  source = io.reader_or_stdin(options.file.path()).read_all() catch e {
    return stop(:unreadable, "{e}")
  }

  cutting_plan = Plan(order.read(source), Effort {
    tries: options.tries,
    seed: options.seed,
  }) catch e {
    return match e {
      json.Error(error) => stop(:bad_order, "{error}")
      order.Mistake(mistake) => stop(:bad_order, "{mistake}")
      job.TooWide(too_wide) => stop(:bad_order, "{too_wide}")
      job.TooLong(too_long) => stop(:bad_order, "{too_long}")
      glue.LibraryError(error) => stop(:old_module, "the old module failed: {error.message}")
      job.BadMask(bad) => stop(:old_module, "{bad}")
      plan.BadOldLayout(bad) => stop(:old_module, "{bad}")
    }
  }

  io.write_stdout(render(cutting_plan, options.format)) catch e {
    return stop(:no_output, "the output is incomplete: {e}")
  }

  // These come last, so that a long layout doesn't scroll them out of sight.
  for warning in report.warnings(cutting_plan) { io.print_error("nest: warning: {warning}") }

  0
}
