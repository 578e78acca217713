fn values(words: [Str], headings: [Text]) -> List<Int?> {
  for_columns(words.map(word => Preference.read(word) else panic("it's well formed")), headings)
}

expect Preference.read("a=b=-3") == Preference { heading: "a=b", value: -3 }
expect ["a", "a=", "a=x", "a=99999999999999999999"].all(word => Preference.read(word) is none)

test "the last value counts, for every column with that heading" {
  expect values(["a=1", "=5", "a=2"], ["a", "b", "a", ""]) == [2, none, 2, 5]
}

test "a heading is matched as it looks" {
  expect values(["café=1"], [" cafe\u{301}"]) == [1]
  expect values(["Café=1"], ["café"]) fails UnknownHeading { heading: "Café" }
}

test "a number column is named in the same way" {
  expect named_columns(["café", "a=1", "café "], ["café", "b", " cafe\u{301}", "a=1"]).keys()
    == [0, 2, 3]
  expect named_columns(["a", "B"], ["a", "b"]) fails UnknownHeading { heading: "B" }
}
