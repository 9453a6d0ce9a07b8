import /src/testing/helpers { counts_of, scale_of }

test "a scale's names are quoted and trimmed as in a file" {
  expect scale_of(" low ,\u{a0}Low,3").answers == ["low", "Low", "3"]
  expect scale_of(`no,"yes, a little"," a ""lot"" "`).answers == ["no", "yes, a little", `a "lot"`]
}

test "a scale needs two names, none of them blank, repeated or badly quoted" {
  text = each("", "a", "a;b", "a,", "a, ,b", `a,""`, "a,b, a", `a,"a"`, `a,"b`, `a,"b"c`, "a,b\nc")
  expect Scale.read(text) is none
}

test "a scale reads back from its text" {
  scale = scale_of(`no,"yes, a little","a ""lot"""`)
  expect scale_of(scale.text()) == scale
}

test "a survey takes the scale's order, with zeros for what it lacks, and keeps its warnings" {
  survey = Survey { counts: counts_of([[1, 2], [3, 4]]), left_out: 2, totals_row: "g1" }
  arranged = scale_of("a1,unused,a0").arrange(survey)
  expect arranged.counts.answers == ["a1", "unused", "a0"]
  expect arranged.counts.cells == [[2, 0, 1], [4, 0, 3]]
    and arranged.counts.method == :kruskal_wallis
  expect Survey { ..arranged, counts: survey.counts } == survey
}

test "an answer that isn't on the scale is refused, even if nobody gave it" {
  survey = Survey { counts: counts_of([[1, each(0, 2), 3]]) }
  expect scale_of("a0,A1,a2").arrange(survey) fails BadInput {
    message: `the answer "a1" isn't on the scale`,
  }
}
