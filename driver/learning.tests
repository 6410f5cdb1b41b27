test agreed_end {
  7, 7, 7   => 7
  6, 7, 7   => 7
  0, 255, 0 => 0
  7, 7, 5   => none
  6, 7, 8   => none
}
