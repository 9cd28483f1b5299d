import ./testing/fixtures { readings_of }

fn repeated_lines(script: Str) -> List<Int> {
  var leftovers = List<Leftover>()
  readings = readings_of(script)
  _ = find_changes(readings, find_repeats(readings), edit leftovers)
  leftovers.map(leftover => leftover.line)
}

test repeated_lines {
  "0 A ON; 1 B ON; 2 A OFF; 3 A ON"                   => []
  "0 A ON; 5 A ON; 9 A ON STATUS"                     => [2, 3]
  "0 A ON STATUS; 5 A OFF STATUS"                     => []
  "0 A ON BAD; 5 A OFF BAD; 9 A ON"                   => [2]
  "0 A ON; 5 A ON BAD; 9 A ON STATUS"                 => []
  "0 A OFF; 0 A ON; 0 A OFF"                          => []
  "0 A OFF; 0 A ON; 0 B ON; 0 A OFF; 0 A ON; 0 A OFF" => [5, 6]
  "0 A OFF; 0 A ON; 0 A OFF; 1 A ON"                  => []
  "0 A ON BAD; 0 A ON; 0 A ON BAD"                    => []
  "0 A ON; 0 A OFF; 0 A ON; 0 A OFF"                  => [3, 4]
  "0 A ON; 0 A OFF; 0 A ON STATUS; 0 A OFF STATUS"    => [3, 4]
  "0 A ON; 5 A ON; 5 A OFF; 5 A ON; 5 A OFF; 6 A ON"  => [2, 4, 5]
}
