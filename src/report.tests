import random
import ./input/raw_rows { read_rows }
import ./input/sheet { Columns }
import ./testing/helpers { Percent, counts_of, level_of, ratings_of, scale_of }
import ./testing/model { Grid, Sample }

// Reorders the groups and the answers, each with its name.
fn shuffled(counts: Counts, seed: u64) -> Counts {
  var rng = random.new(seed)
  var groups = List.filled_by(counts.groups.size, at => at)
  var answers = List.filled_by(counts.answers.size, at => at)
  rng.shuffle(edit groups)
  rng.shuffle(edit answers)
  Counts {
    groups: groups.map(group => counts.groups[group]),
    answers: answers.map(answer => counts.answers[answer]),
    cells: groups.map(group => answers.map(answer => counts.cells[group][answer])),
  }
}

fn words_of(line: Str) -> List<Text> { line.words().map(word => copy word) }

// Names each count by its group and its answer, so that their order no longer shows.
fn named_counts(group: Str, answers: [Text], row: [Text]) -> List<Text> {
  require row.size == answers.size

  List.filled_by(row.size, at => "{group}:{answers[at]}={row[at]}")
}

fn unordered_table(lines: [Text]) -> List<Text> {
  answers = words_of(lines[0])
  rows = lines[1..].map(line => words_of(line))
  rows.flat_map(row => named_counts(row[0], answers, row[1..])).sorted()
}

fn unordered_pair(line: Str) -> Text {
  words = words_of(line)
  ([words[0], words[2]].sorted() + words[3..]).join(" ")
}

fn unordered_outcome(line: Str, counts: Counts) -> Text {
  (start, some(rest)) = line.cut_text("significant ") else panic("an outcome has a verdict")
  example = rest.trim_suffix("<- your p-value")
  var cells = List<Text>()
  for at, row in example.split('/').list() {
    cells.append(named_counts(counts.groups[at], counts.answers, words_of(row)))
  }

  "{start} {cells.sorted()} {rest[example.size..]}"
}

// Returns every line of the whole report, in a form that doesn't follow the order of `counts`.
fn unordered_report(counts: Counts, level: Level) -> List<Text> {
  var facts = List<Text>()
  for section in write(Survey { counts }, level, lists_outcomes: true).split_text("\n\n") {
    lines: List<Text> = section.lines().map(line => copy line)
    last = lines.size - 1
    facts.append(match words_of(lines[0])[0][..] {
      "Tables" | "Test:" => lines
      "Mean" => lines.sorted()
      "A" => lines[..1] + unordered_table(lines[1..])
      "Pairs" => lines[..2] + lines[2..].map(line => unordered_pair(line)).sorted()
      "Every" =>
        lines[..2] + lines[2..last].map(line => unordered_outcome(line, counts)) + lines[last..]
      else => unordered_table(lines)
    })
  }

  facts
}

test "reordering a table only reorders its report, examples included" (
  sample: Sample,
  percent: Percent,
  seed: u64,
) {
  counts = counts_of(sample.grid())
  level = level_of("{percent}%")
  expect unordered_report(shuffled(counts, seed), level) == unordered_report(counts, level)
}

// Equal totals are where an example could be chosen by position.
test "reordering a table with equal totals keeps its examples" {
  counts = counts_of(
    each(
      [[2, 1], [1, 2]],
      [[2, 1, 1], [1, 2, 1], [1, 1, 2]],
      [[1, 1, 0, 1], [0, 0, 0, 0], [1, 1, 0, 1]],
      [[2, 1], [1, 1], [0, 2], [2, 1]],
    )
  )
  expect unordered_report(shuffled(counts, u64(each(0..12))), Level.usual())
    == unordered_report(counts, Level.usual())
}

test "reordering a file of ratings only reorders its report's groups" (
  sample: Sample,
  percent: Percent,
  seed: u64,
) {
  grid = each(sample.grid(), [[2, 1, 1], [1, 2, 1], [1, 1, 2]], [[2, 1], [1, 1], [0, 2], [2, 1]])
  ratings = ratings_of(grid.map(row => row + [0]))  // A scale needs at least two answers.
  level = level_of("{percent}%")
  arranged = scale_of(ratings.answers.join(",")).arrange(Survey { counts: shuffled(ratings, seed) })
  expect unordered_report(arranged.counts, level) == unordered_report(ratings, level)
}

type Crowd = Int where 100 <= it <= 400

// Around these sizes, the network starts to fill the table the other way round.
test "reordering large groups with a few rare answers keeps their examples" (
  crowd: Crowd,
  rare: [(u8, Bool); 3],
  is_transposed: Bool,
  seed: u64,
) {
  var grid: Grid = List.filled(5, [Int(crowd), 0, 0])
  for (group, is_second) in rare {
    grid[group % 5][0] -= 1
    grid[group % 5][1 + Int(is_second)] += 1
  }

  counts = counts_of(if is_transposed { model.transposed(grid) } else { grid })
  expect unordered_report(shuffled(counts, seed), Level.usual())
    == unordered_report(counts, Level.usual())
}

// Names that are the same number, or the same but for case, still have to sort in one way.
const raw_names: List<Text> = ["1", "01", "+1", "yes", "Yes", ""]

test "reordering raw rows or their columns changes nothing in the report" (
  picks: [(u8, u8); 9],
  seed: u64,
) {
  var rows = picks[..].map(pick => (raw_names[pick.0 % 6], raw_names[pick.1 % 6]))
  rows.push(("no", "no"))
  text = "group,answer\n" + rows.map(row => "{row.0},{row.1}\n").join("")
  var rng = random.new(seed)
  rng.shuffle(edit rows)
  reordered = "answer,group\n" + rows.map(row => "{row.1},{row.0}\n").join("")
  columns = Columns { group: "group" }
  expect write(read_rows(reordered, columns), Level.usual(), lists_outcomes: true)
    == write(read_rows(text, columns), Level.usual(), lists_outcomes: true)

  scale = scale_of("yes,01,no,+1,Yes,1")
  expect scale.arrange(read_rows(reordered, columns)) == scale.arrange(read_rows(text, columns))
}

type Bits = Int where 20 <= it <= 63

test "a table with one huge group or answer gets its report, up to the largest total" (
  sample: Sample,
  bits: Bits,
  is_group: Bool,
) {
  small = sample.grid(most_answers: 4)
  room = (Int.max_value() >> (63 - bits)) - model.row_totals(small).sum()
  huge = List.filled(small[0].size, room / small[0].size)
  grid = if is_group { small + [huge] } else { model.transposed(small + [huge]) }
  counts = counts_of(grid, each(Method.all))

  // Counts of 4 are as far out of the small table's reach, so they allow as many tables.
  tables = model.tables_like(small + [huge.map(_ => 4)]).size
  expect write(Survey { counts }, Level.usual(), lists_outcomes: true)
    .contains("Tables with these totals:   {tables.with_commas()}\n")
}
