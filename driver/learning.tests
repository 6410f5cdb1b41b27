test agreed_end {
  7, 7, 7   => 7
  6, 7, 7   => 7
  0, 255, 0 => 0
  7, 7, 5   => none
  6, 7, 8   => none
}

test "the lighter pass counts, where it has a measurement" {
  var a: Efforts = [0; 256], b: Efforts = [0; 256]
  a[..4].copy_from([0, 200, 700, 200])
  b[..4].copy_from([210, 0, 210, 700])
  expect lighter(a, b)[..5] == [210, 200, 210, 200, 0]
}
