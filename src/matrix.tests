import ./compatibility { layer }

test "a page ends with the row that reaches its limit on reasons" {
  (bare, needy) = (layer(), layer(needs: ["a", "b"]))
  (max_reasons, row_count) = each((0, 1), (4, 1), (5, 3), (8, 3), (9, 4), (99, 4))
  expect judge_rows([bare, bare], [needy, bare, needy, needy], max_reasons).size == row_count
}
