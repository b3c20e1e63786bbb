fn guessed(sample: Str) -> (Separator, Int) {
  layout = guess(sample)
  (layout.separator, layout.title_rows)
}

test guessed {
  "a,b\n1,2\n"                               => (:comma, 0)
  "a,b"                                      => (:comma, 0)
  "a,b\n1\n2\n3\n"                           => (:comma, 0)
  "id;monto\n1;2,50\n2;3,75\n"               => (:semicolon, 0)
  "\"a,b\";\"c\"\n\"1,2\";\"3\"\n"           => (:semicolon, 0)
  "id\tnombre, razón\trfc\n1\tACME, SA\tX\n" => (:tab, 0)
  "a|b\n1|2|\n3|4|\n"                        => (:bar, 0)
  "Pagos\n\na;b\n1;2\n"                      => (:semicolon, 1)
  "Salud, 2024\nPagos\na,b,c,d\n1,2,3,4\n5,6,7,8\n" => (:comma, 2)
  "Salud\nPagos\na;b\n1;\"x\ny\"\n"          => (:semicolon, 2)
  "Informe,,\n,,\na,b,c\n1,2,3\n"            => (:comma, 2)
  "Informe,\u{a0},\u{a0}\na,b,c\n1,2,3\n"    => (:comma, 1)
  ",id\n0,a\n1,b\n"                          => (:comma, 0)
  "id,,\n1,,\n"                              => (:comma, 0)
  "nombre\nACME, SA\nEL SOL\n"               => (:whole_lines, 0)
  ""                                         => (:whole_lines, 0)
}

fn titles_under(sample: Str, separator: Separator) -> Int { guess(sample, separator).title_rows }

test titles_under {
  "Pagos, 2024\na;b\n1,5;2,5\n", :semicolon => 1
  "Pagos, 2024\na;b\n1,5;2,5\n", :comma     => 0
  "Pagos\na;b\n1;2\n", :bar                 => 0
  "Pagos\na;b\n1;2\n", :whole_lines         => 0
  "nombre\nACME, SA\nEL SOL\n", :comma      => 0
  "", :tab                                  => 0
}

test "a given separator finds the usual row's width, even with no clear table" {
  expect guess("A\nB;1;2\nC;1;2\nD\n", :semicolon).usual_width == 3
  expect guess("A\nB;1;2\nC\nD\n", :semicolon).usual_width == 1
}

expect guess("Pagos\r\na;b\r\n1;2\r\n").start == 7

test "the first row ends where the second starts" {
  expect first_row("\n id ,\"a\nb\",\r\n1,2,3\n", :comma) == (["id", "a\nb", ""], 14)
  expect first_row("007", :comma) == (["007"], 3)
  expect first_row("\n\n", :comma) == ([], 2)
}

expect field_names(["id", "", "x", "x"]) == ["id", "column 2", "x (column 3)", "x (column 4)"]
