import tasks
import server/scenarios { anonymous }
import ./helpers { between, cells_on, matrix_pages, publish, shown_on, sign_up, with_server }

with scenarios

test "the matrix has a cell for each board and each overlay, under their names" {
  with_server(() => {
    ann = sign_up("ann")
    publish(ann, ["board pi\nlabel i2c1", "board bone\nclaim gpio4"])
    expect anonymous().get("/matrix").contains("There are no pairings here.")

    publish(ann, ["overlay rtc\nref i2c1", "overlay fan\nclaim gpio4"])
    expect cells_on("/matrix").entry_list().map(cell => (cell.key, cell.value)) == [
      (
        "bone/fan",
        ["incompatible", "Contested pin groups", "gpio4, claimed by the board bone and fan"],
      ),
      ("pi/fan", ["compatible"]),
      ("bone/rtc", ["incompatible", "Unresolved references", "i2c1, needed by rtc"]),
      ("pi/rtc", ["compatible"]),
    ]

    page = anonymous().get("/matrix").body
    expect between(page, "/boards/bone", "</thead>").contains("/boards/pi")
    expect between(page, "/overlays/rtc", "</tr>").contains("/pairings/pi/rtc")
  })
}

test "the pages of a large matrix have every pairing once" {
  with_server(() => {
    publish(
      sign_up("ann"),
      List.filled_by(26, i => "board b{i}") + List.filled_by(101, i => "overlay o{i}"),
    )
    pages = matrix_pages()
    expect pages.map(page => page.size) == [2_500, 25, 100, 1]
    expect Set.of(pages.flat_map(page => page.keys())).size == 26 * 101
  })
}

test "a page with very many reasons has fewer rows, and each cell still has all of its own" {
  with_server(() => {
    names = List.filled_by(2_000, i => "n{i}").join(" ")
    publish(
      sign_up("ann"),
      List.filled_by(5, i => "board b{i}") + List.filled_by(3, i => "overlay o{i}\nref {names}"),
    )
    expect matrix_pages().map(page => page.size) == [10, 5]

    shown = shown_on("/pairings/b4/o1")
    expect shown.size == 2_002 and cells_on("/matrix").get("b4/o1") == shown
  })
}

test "a matrix that has been viewed shows each later upload at once" {
  with_server(() => {
    ann = sign_up("ann")
    publish(ann, ["board pi\nlabel i2c1", "overlay rtc\nref i2c1"])
    for _ in 0..2 { expect cells_on("/matrix").get("pi/rtc") == ["compatible"] }

    publish(ann, [each("board pi\nlabel i2c0", "overlay rtc\nref i2c0")])
    shown = shown_on("/pairings/pi/rtc")
    expect shown[0] == "incompatible"
    for _ in 0..2 { expect cells_on("/matrix").get("pi/rtc") == shown }

    publish(ann, ["overlay fan"])
    expect cells_on("/matrix").keys() == ["pi/fan", "pi/rtc"]
  })
}

test "a view during an upload can't leave an old verdict in the cache" {
  with_server(() => {
    ann = sign_up("ann")
    publish(ann, ["board pi", "overlay rtc"])
    _ = simulate(only: [], () => tasks.map_index(3, task => {
      if task == 1 { publish(ann, ["overlay rtc\nref i2c1"]) } else { _ = cells_on("/matrix") }
      task
    }))

    expect cells_on("/matrix").get("pi/rtc")
      == ["incompatible", "Unresolved references", "i2c1, needed by rtc"]
  })
}
