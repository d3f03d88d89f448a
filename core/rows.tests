import ./fixtures { gray, smoky_row }
import /tests/helpers { one_percent, packed }

test "a row knows its width and its limits" {
  row = Row.unpack(smoky_row())
  expect row.width() == 4 and row.limits == one_percent
  expect Row.unpack(packed([], one_percent)).width() == 0
}

test "a row that's packed from samples has its limits as its total errors" {
  limits = Limits { color: 655, opacity: 257 }
  expect Row.unpack(packed([[gray(1.0, 0.2, 0.5)]], limits)).total_error == limits
}
