import random
import /src/common/method { Method }
import /src/common/outcome { Outcome }
import /src/fisher/fisher_test { FisherTest }
import /src/ranks/rank_test { RankTest }
import /src/testing/helpers { counts_of }

type Groups = Int where 1 <= it <= 9
type Answers = Int where 1 <= it <= 9

fn summary(outcome: Outcome) -> (Text, Nat, Example, Bool) {
  (outcome.p.fraction(), outcome.tables, outcome.example, outcome.is_observed)
}

test "groups of one answer get the outcome and the example that weighing finds" (
  given: [u8; 9],
  groups: Groups,
  answers: Answers,
  seed: u64,
) {
  cells = given[..groups].map(own => List.filled_by(answers, at => Int(at == Int(own) % answers)))
  var rng = random.new(seed), counts = counts_of(cells, each(Method.all))
  rng.shuffle(edit counts.groups)
  weighed = match counts.method {
    :fisher => FisherTest(counts).outcomes()
    :kruskal_wallis => RankTest(counts).outcomes()
  }

  tied = OneAnswerEach.of(counts) else panic("each group has one answer")
  expect [summary(tied.outcome())] == weighed.map(outcome => summary(outcome))
}

expect OneAnswerEach.of(counts_of([[1, 0], [1, 1]])) is none
