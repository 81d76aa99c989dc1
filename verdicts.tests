test "each verdict says what was decided" {
  verdicts: List<Verdict> = [
    :included,
    :index_out_of_range,
    :wrong_path_length(1),
    :missing_root,
    :root_mismatch([0; 32]),
  ]

  expect verdicts.map(verdict => "{verdict}") == [
    "included",
    "the index is outside the tree",
    "the path should have 1 sibling",
    "no root is known for the tree size",
    "the path doesn't lead to the known root",
  ]
}
