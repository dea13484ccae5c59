// These numbers are in saved data. If this fails, mend the code and not the numbers.
test "each saved rank keeps its role and its rights" {
  for (rank, name, may_upload, may_operate) in [
    (0, `"researcher"`, false, false),
    (1, `"scheduler"`, true, false),
    (2, `"operator"`, false, true),
    (3, `"admin"`, true, true),
    (4, `"admin"`, true, true),
    (1_000, `"admin"`, true, true),
  ] {
    expect json.encode(of_rank(rank)) == name
    expect uploads(rank) == may_upload and operates(rank) == may_operate
  }
}
