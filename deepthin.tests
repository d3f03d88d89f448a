// Tries the public calls together. The tests of each job are in tests/.

import ./core/fixtures { glow, gray, sealed }
import ./tests/helpers { packed, zero_limits }

fn words_of<T, E: Shown>(call: fn() -> T fails E) -> Text {
  _ = call() catch refusal { return "{refusal}" }
  panic("it wasn't refused")
}

test "a row can be read from a file a piece at a time" {
  file = join_rows([packed([[]], zero_limits), packed([[gray(1.0, 0.2, 1.0)]], zero_limits)])
  (start, end) = Index.read(file[..index_size(file[..header_size])]).row_range(1)
  expect flatten_row(file[start..end])
    == [Color { red: 13_107, green: 13_107, blue: 13_107, opacity: full }]
}

test "each kind of refusal is put in words" {
  newer = sealed([4, 1, 0, 0, 1])
  expect words_of(() => Row.unpack(newer)) == "the data is in version 4 of the format, not 1 to 3"

  row = packed([[gray(1.0, 0.2, 0.5)]], zero_limits)
  var flipped = copy row
  flipped[5] ^= 1
  expect words_of(() => Row.unpack(flipped)) == "the data doesn't match its checksum"
  expect words_of(() => join_rows([row, packed([[], []], zero_limits)]))
    == "a row isn't as wide as its picture"
  expect words_of(() => merge_pictures([join_rows([row]) + [0]], zero_limits))
    == "input 0: the data wasn't written by this package"
  expect words_of(() => packed([[glow(1.0, 2e6)]], zero_limits))
    == "the color adds up to more than a million times white"
}
