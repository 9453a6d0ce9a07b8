// The command line. This is the only module that reads or prints.
import cli
import io
import system
import ./common/level { Level }
import ./input/bad_input { BadInput }
import ./input/omission { BadOmission, Omitted }
import ./input/raw_rows { read_rows }
import ./input/scale { Scale }
import ./input/sheet { Columns }
import ./input/survey { Survey }
import ./input/table_of_counts { read_table }
import ./report

// Tests a small table of counts for association, by weighing every table with the same totals.
// It reads CSV with a header, from FILE or else from standard input.
data Options {
  level: Level?,  // the significance level, such as 0.01 or 1% (default 0.05)
  possible: Bool,  // also list every p-value that the totals allow, with a table that has it
  scale: Scale?,  // test by rank, with these answers from lowest to highest, such as low,mid,high
  omit: List<Text>,  // leave this answer out, such as n/a
  command: Command,
}

type Command =
  // test a table that has a line for each group and a column for each answer
  | counts(file: cli.FileOrDash?)
  // test raw rows, which have a line for each respondent
  | rows(file: cli.FileOrDash?, RowOptions)

data RowOptions {
  group: Text?,   // the column that holds the group (the first, if there are only two)
  answer: Text?,  // the column that holds the answer (the second, if there are only two)
}

RowOptions is cli.Cli { group as "--group COLUMN", answer as "--answer COLUMN" }

Options is cli.Cli {
  level as "-l --level LEVEL",
  scale as "--scale ANSWERS",
  omit as "--omit ANSWER",
  command as "COMMAND"
}

const bad_input_code: u8 = 1
const unreadable_code: u8 = 2
const lost_output_code: u8 = 3

fn read_text(file: cli.FileOrDash?) -> Text {
  var reader = io.reader_or_stdin(file?.path())
  reader.read_all().into_text() else fail BadInput { message: "the input isn't UTF-8 text" }
}

spec fn was_read(survey: Survey, omitted: Omitted) -> Bool {
  (any read_table(_, used) returned table {
    used == omitted and survey == table and survey.left_out == 0
  }) or any read_rows(_, _, used) returned rows { used == omitted and survey == rows }
}

spec fn was_prepared(survey: Survey, omitted: Omitted, wanted: Scale?) -> Bool {
  if wanted is none {
    was_read(survey, omitted) and survey.counts.method == :fisher
  } else {
    any Scale.arrange(scale, found) returned arranged {
      wanted == some(scale) and was_read(found, omitted) and survey == arranged
    }
  }
}

fn run(options: Options) -> Text {
  claim if succeeds {
    any report.write(survey, level, _) returned text {
      result == text
        and level == (options.level else Level.usual())
        and was_prepared(survey, Omitted.read(options.omit, options.scale), options.scale)
    }
  }

  omitted = Omitted.read(options.omit, options.scale)
  found = match options.command {
    :counts(file) => read_table(read_text(file), omitted)
    :rows(file, RowOptions { group, answer }) =>
      read_rows(read_text(file), Columns { group, answer }, omitted)
  }

  survey = if options.scale is some(scale) { scale.arrange(found) } else { found }
  report.write(survey, options.level else Level.usual(), lists_outcomes: options.possible)
}

fn main() -> u8 {
  // What's printed is the report.
  claim before io.write_stdout(printed) {
    any run(_) returned text { printed == text.bytes }
  }

  options = cli.read<Options>("exact") catch e { return cli.report(e) }
  text = run(options) catch e {
    return match e {
      BadOmission(bad) => cli.report(cli.invalid("exact", system.unquoted_line(bad.message)))
      BadInput(bad) => io.report(bad_input_code, "exact: {system.unquoted_line(bad.message)}")
      io.Error(reason) => io.report(unreadable_code, "exact: {reason}")
    }
  }

  io.write_stdout(text) catch e {
    return io.report(lost_output_code, "exact: output was lost: {e}")
  }

  0
}
