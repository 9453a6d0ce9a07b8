import /src/testing/helpers { counts_of, omitting, scale_of }

test "an omitted name is trimmed as in a file, and keeps its commas, quotes and case" {
  expect omitting([" n/a\u{a0}", "N/A", "unsure, ask later", `"?"`]).answers
    == ["n/a", "N/A", "unsure, ask later", `"?"`]
}

test "a name that's blank, omitted twice or on the scale is refused" {
  expect Omitted.read(["n/a", each("", " \u{a0}")], none) fails BadOmission {
    message: "--omit needs a name that isn't blank",
  }

  expect Omitted.read(["n/a", "?", " n/a "], none) fails BadOmission {
    message: `--omit names "n/a" twice`,
  }

  expect Omitted.read(["n/a", " mid"], scale_of("low, mid ,high")) fails BadOmission {
    message: `--omit names "mid", which is on the scale`,
  }

  expect Omitted.read(["Mid"], scale_of("low,mid,high")).answers == ["Mid"]
}

test "omitted columns are deleted, and counted in the order that they were named" {
  counts = counts_of([[1, 2, 3, 4], [5, 0, 7, 0]])
  omitted = omitting(["a2", "A1", "a0"])
  expect omitted.delete_from(counts)
    == Counts { groups: ["g0", "g1"], answers: ["a1", "a3"], cells: [[2, 4], [0, 0]] }
  expect omitted.count_in(counts) == [
    Omission { answer: "a2", times: 10 },
    Omission { answer: "A1", times: 0 },
    Omission { answer: "a0", times: 6 },
  ]
}

test "omitting nothing changes nothing" {
  counts = counts_of([[1, 2], [3, 0]])
  expect Omitted.nothing().delete_from(counts) == counts
  expect Omitted.nothing().count_in(counts).is_empty()
}
