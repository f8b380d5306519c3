fn fixed_marks_of(text: Str) -> Text { marks_to_fill(Shape.new(text)).utf8_lossy() }

test fixed_marks_of {
  `\d{2}-\d{2}`     => "-"
  `\(\d{3}\) \d{4}` => "() "
  `\d_|\d\.`        => "_."
  `[-]/{2}~{3,3}`   => "-/~"
  `[^!-~]`          => " "
  `-?`              => ""
  `-+`              => ""
  `-*`              => ""
  `-{1,2}`          => ""
  `[-/]`            => ""
  `.`               => ""
  `K7k[K]7{2}`      => ""
}

expect marks_to_fill(Shape.email()) == []
