import ./samples { fix }

// Returns what becomes of the "cde" in "abcdefg".
fn carried(corrections: [Correction], new_text: Str) -> Text? {
  passage = try Alignment.new("abcdefg", corrections, new_text).carry(Passage { start: 2, end: 5 })
  copy new_text[passage.start..passage.end]
}

test "a passage keeps its text when there's a correction beside it" {
  expect carried([], "abcdefg") == "cde"
  expect carried([fix(0, 2, "X"), fix(5, 7, "YYY")], "XcdeYYY") == "cde"
  expect carried([fix(0, 2, ""), fix(5, 7, "")], "cde") == "cde"
}

test "a passage gains a replacement that's wholly within it" {
  expect carried([fix(2, 3, "XX"), fix(4, 5, "YY")], "abXXdYYfg") == "XXdYY"
  expect carried([fix(2, 5, "X")], "abXfg") == "X"
}

test "with nothing deleted, a passage gains an insertion only between its ends" {
  expect carried([fix(2, 2, "X"), fix(3, 3, "Y"), fix(3, 3, "Z"), fix(5, 5, "W")], "abXcYZdeWfg")
    == "cYZde"
  expect carried([fix(2, 2, "X"), fix(2, 5, "Y"), fix(5, 5, "Z")], "abXYZfg") == "Y"
}

test "a passage gains the insertions at each end that a deletion within it reaches" {
  expect carried([fix(2, 2, "X"), fix(2, 3, ""), fix(5, 5, "Z")], "abXdeZfg") == "Xde"
  expect carried([fix(2, 2, "X"), fix(4, 5, ""), fix(5, 5, "Z")], "abXcdZfg") == "cdZ"
  expect carried([fix(2, 2, "W"), fix(2, 2, "X"), fix(2, 5, ""), fix(5, 5, "Z")], "abWXZfg")
    == "WXZ"
  expect carried([fix(1, 2, "X"), fix(2, 5, ""), fix(5, 6, "Z")], "aXZg") is none
  expect carried([fix(2, 2, "X"), fix(2, 6, "")], "abXg") is none
}

test "a correction that reaches past an edge takes away the shared part, even if it repeats it" {
  expect carried([fix(1, 3, "X"), fix(4, 6, "Y")], "aXdYg") == "d"
  expect carried([fix(1, 3, "bc")], "abcdefg") == "de"
  expect carried([fix(1, 3, "X"), fix(3, 3, "Y"), fix(3, 6, "Z")], "aXYZg") == "Y"
}

test "nothing is left of a passage that's deleted, or replaced along with its neighbors" {
  expect carried([fix(2, 5, "")], "abfg") is none
  expect carried([fix(1, 5, "X")], "aXfg") is none
  expect carried([fix(2, 6, "X")], "abXg") is none
  expect carried([fix(1, 6, "X")], "aXg") is none
  expect carried([fix(1, 3, "X"), fix(3, 6, "Y")], "aXYg") is none
}

test "the first bad correction is named, even if the text is wrong before it" {
  (start, end) = each(
    (3, 2),
    (6, 6),
    (2, 6),
    (2, 4),
    (4, 4),
    (4, 5),
    (1, 1),
    (0, 3),
    (Int.min_value(), 3),
    (2, Int.max_value()),
  )

  corrections = [fix(0, 2, "X"), fix(start, end, ""), fix(-1, 0, "")]
  expect Alignment.new("café", corrections, "") fails :bad_correction(1)
  expect Alignment.new("café", [fix(-1, 0, "")], "café") fails :bad_correction(0)
}

test "any text but the one that the corrections produce is refused" {
  corrections = [fix(1, 1, "X"), fix(1, 1, "Y"), fix(2, 3, "é")]
  _ = Alignment.new("abcd", corrections, "aXYbéd")
  wrong = each("", "abcd", "aYXbéd", "?XYbéd", "aXY?éd", "aXYbèd", "aXYbé?", "aXYbé", "aXYbédd")
  expect Alignment.new("abcd", corrections, wrong) fails :wrong_text
}
