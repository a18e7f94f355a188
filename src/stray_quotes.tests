test may_hide_a_row {
  "2026-06-15\n"        => true
  "\r\n2026-06-15"      => true
  "a\rb2026-06-15c"     => true
  "\nAnn,2026-06-31,42" => true
  "2026-06-15"          => false
  "\n"                  => false
  "2026-06-\n15"        => false
  "\n2026-6-15, 026-06-15, 2026/06/15, 2026-06-1" => false
}
