test agreed_end {
  7, 7, 7   => 7
  6, 7, 7   => 7
  0, 255, 0 => 0
  7, 7, 5   => none
  6, 7, 8   => none
}

test "the middle pass counts, whichever it is" {
  var a: Efforts = [0; 256], b: Efforts = [0; 256], c: Efforts = [0; 256]
  a[..4].copy_from([200, 700, 80, 80])
  b[..4].copy_from([700, 210, 700, 80])
  c[..4].copy_from([80, 80, 220, 230])
  expect middle(a, b, c)[..5] == [200, 210, 220, 80, 0]
}
