fn fixed_marks_of(text: Str) -> Text { Shape.new(text).fixed_marks().utf8_lossy() }

test fixed_marks_of {
  `\d{2}-\d{2}`     => "-"
  `\(\d{3}\) \d{4}` => "() "
  `\d_|\d\.`        => "_."
  `[-]/{2}~{3,3}`   => "-/~"
  `[^!-~]`          => " "
  `-?`              => ""
  `-+`              => ""
  `-*`              => ""
  `-{1,2}`          => ""
  `[-/]`            => ""
  `.`               => ""
  `K7k[K]7{2}`      => ""
}

expect Shape.email().fixed_marks() == []
