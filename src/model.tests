// Compares the site's pages with a plain model, which is written from SPEC.md, README.md and
// NOTES.md and calls none of the site's code. Its names come from small sets, so they often meet.
import server/scenarios { TestClient, anonymous, as_user, kill, power_loss, start }
import ./helpers {
  accounts_on, between, cells_on, declarers_on, log_in, matrix_pages, plans_on, press, publish,
  set_password, shown_on, sign_up, try_log_in, upload_file, with_server,
}
import ./model_files { Named }
import ./plan_model

with scenarios

type Slot = a | b | c
type Word = x | y | z
type Person = ann | bo

type File = model_files.File<Word>

data Place { is_board: Bool, slot: Slot }
data Owned { owner: Person, file: File }

type Step =
  | upload(Person, Place, File)
  | upload_broken(Person, Place, File)
  | remove(Person, Place)
  | crash
  | lose_power

type Steps = List<Step> where it.size <= 12
type Stack = List<Slot> where 2 <= it.size <= 4

fn Place.kind(self) -> Str {
  if @is_board { "board" } else { "overlay" }
}

// The site ignores a name's case, so its addresses are asked for in capitals.
fn Slot.in_address(self) -> Text { @name.upper_ascii() }

fn Place.path(self) -> Text { "/{@kind()}s/{@slot.in_address()}" }

fn Place.text_of(self, file: File) -> Text { file.written_as(@kind(), @slot.name) }

// What the page of this stack should say. Its first layer is the board.
fn expected_for(layers: [Named<Word>]) -> List<Text> {
  var labels = Set.of(layers[0].file.labels), holders = Map<Word, Text>()
  var unresolved = List<Text>(), contested = List<Text>()
  for at, Named { name, file } in layers {
    number = if layers.size > 2 { " (overlay {at})" } else { "" }
    who = if at == 0 { "the board {name}" } else { "{name}{number}" }
    for word in Set.of(file.refs) {
      if not labels.has(word) { unresolved.push("{word}, needed by {who}") }
    }

    for word in Set.of(file.claims) {
      if holders.get(word) is some(holder) {
        contested.push("{word}, claimed by {holder} and {who}")
      } else {
        holders[word] = who
      }
    }

    labels.extend(file.labels)
  }

  if unresolved.is_empty() and contested.is_empty() { return ["compatible"] }

  var lines: List<Text> = ["incompatible"]
  if not unresolved.is_empty() { lines += ["Unresolved references"] + unresolved }
  if not contested.is_empty() { lines += ["Contested pin groups"] + contested }
  lines
}

// The boards or the overlays in these slots, where the catalog has one.
fn layers_at(catalog: Map<Place, Owned>, is_board: Bool, slots: [Slot]) -> List<Named<Word>> {
  slots.filter_map(slot => {
    catalog.get(Place { is_board, slot }).map(owned => Named { name: slot.name, file: owned.file })
  })
}

fn check_verdicts(catalog: Map<Place, Owned>, stack: [Slot]) {
  (boards, overlays) = (layers_at(catalog, true, Slot.all), layers_at(catalog, false, Slot.all))
  stacked = layers_at(catalog, false, stack)

  cells = cells_on("/matrix")
  expect cells.size == boards.size * overlays.size
  for board in boards {
    for overlay in overlays {
      (pairing, expected) = ("{board.name}/{overlay.name}", expected_for([board, overlay]))
      expect cells.get(pairing) == expected
      expect shown_on("/pairings/{pairing.upper_ascii()}") == expected
    }

    if stacked.is_empty() { continue }

    query = stacked.map(overlay => "&overlay={overlay.name}").join("")
    expect shown_on("/stack?board={board.name}{query}") == expected_for([board] + stacked)
  }
}

// Reading the rows also checks each against its own page.
fn check_plans(catalog: Map<Place, Owned>, typed: [Slot]) {
  (boards, overlays) = (layers_at(catalog, true, Slot.all), layers_at(catalog, false, Slot.all))
  chosen = layers_at(catalog, false, Set.of(typed).keys())
  if chosen.is_empty() { return }

  rows = boards.map(board => {
    names = plan_model.expected_plan(board, overlays, chosen) else return "{board.name}: no plan"
    marked =
      names.map(name => if chosen.any(it => it.name == name) { name } else { "{name} (added)" })
    "{board.name}: {marked.join(", ")}"
  })

  expect plans_on("/plan?{chosen.map(it => "overlay={it.name}").join("&")}") == rows
}

fn check_label(catalog: Map<Place, Owned>, word: Word) {
  var expected = List<Text>()
  for is_board in [true, false] {
    for slot in Slot.all {
      place = Place { is_board, slot }
      if catalog.get(place) is some(owned) and owned.file.labels.has(word) {
        expected.push(place.path().lower_ascii())
      }
    }
  }

  expect declarers_on("/labels/{word.name.upper_ascii()}") == expected
}

fn check_entry(place: Place, owned: Owned?) {
  (page, download) = (anonymous().get(place.path()), anonymous().get("{place.path()}/file"))
  if owned is some(Owned { owner, file }) {
    expect download.body == place.text_of(file)
    expect page.body.contains("Uploaded by {owner} on")
    for (heading, words) in [
      ("declares", file.labels),
      ("claims", file.claims),
      ("refers to", file.refs),
    ] {
      list = between(page.body, "{heading}</h2>\n", "\n")
      listed = list.split_text("<code>")[1..].map(item => "{item.cut_text("</code>").0}")
      expect listed == Set.of(words).map(word => {
        if heading == "claims" { "{word}" } else { "<a href='/labels/{word}'>{word}</a>" }
      })
    }
  } else {
    expect page.status() == 404 and download.status() == 404
  }
}

// What the site should have, and each person's session.
type Site {
  clients: List<TestClient>,
  passwords: List<Text> = ["ann password", "bo password"],
  catalog: Map<Place, Owned> = Map(),
  has_keeper: Bool = false,
  approved: Set<Person> = Set(),
}

fn Site.new() -> Site {
  Site { clients: Person.all.map(person => sign_up(person.name)) }
}

fn opening(first: [File; 3]) -> List<Step> {
  [
    :upload(:ann, Place { is_board: true, slot: :a }, first[0]),
    :upload(:ann, Place { is_board: false, slot: :a }, first[1]),
    :upload(:bo, Place { is_board: false, slot: :b }, first[2]),
  ]
}

fn Site.may_upload(self, person: Person) -> Bool { not @has_keeper or @approved.has(person) }

fn Site.take_step(edit self, step: Step) {
  match step {
    :upload(person, place, file) => {
      is_taken = @catalog.get(place) is some(owned) and owned.owner != person
      status = if not @may_upload(person) { 403 } else if is_taken { 409 } else { 303 }
      expect upload_file(@clients[Int(person)], place.text_of(file)).status() == status
      if status == 303 { @catalog[place] = Owned { owner: person, file } }
    }
    :upload_broken(person, place, file) => {
      status = if @may_upload(person) { 422 } else { 403 }
      expect upload_file(@clients[Int(person)], "{place.text_of(file)}oops").status() == status
    }
    :remove(person, place) => {
      owner = @catalog.get(place)?.owner
      status = if owner is none { 404 } else if owner == person { 303 } else { 403 }
      expect @clients[Int(person)].post("{place.path()}/remove", "", :form).status() == status
      if status == 303 { _ = @catalog.swap_remove(place) }
    }
    :crash => {
      kill()
      start([])
    }
    :lose_power => {
      power_loss()
      start([])
    }
  }
}

fn Site.check_catalog(self, stack: [Slot]) {
  check_verdicts(@catalog, stack)
  check_plans(@catalog, stack)
  for word in Word.all { check_label(@catalog, word) }
  for slot in Slot.all {
    for place in [Place { is_board: true, slot }, Place { is_board: false, slot }] {
      check_entry(place, copy @catalog.get(place))
    }
  }
}

test "after each step, every page is the model's" (first: [File; 3], steps: Steps, stack: Stack) {
  set_time_limit(120s)
  with_server(() => {
    var site = Site()
    for step in opening(first) + steps {
      site.take_step(step)
      site.check_catalog(stack)
    }
  })
}

// A keeper does something to one account, and then the contributors take a step or two.
data Round { action: Action, person: Person, steps: FewSteps }
type Action = switch_approval | rescue
type FewSteps = List<Step> where it.size <= 2
type Rounds = List<Round> where it.size <= 5

fn Site.switch_approval(edit self, keeper: TestClient, person: Person) {
  was_approved = @approved.has(person)
  press(keeper, person.name, if was_approved { "withdraw" } else { "approve" })
  if was_approved { _ = @approved.swap_remove(person) } else { @approved.add(person) }
}

// Whatever has happened so far, a person who has lost their password can get their account back.
fn Site.rescue(edit self, keeper: TestClient, person: Person) {
  (name, at) = (person.name, Int(person))
  password = "{@passwords[at]} é&+%"
  expect set_password(keeper, name, password).status() == 200
  expect @clients[at].get("/contribute").contains("Sign up")
  expect try_log_in(name, @passwords[at]).status() == 401

  @clients[at] = as_user(name).with_login(try_log_in(name, password))
  @passwords[at] = password
}

fn Site.check_accounts(self, keeper: TestClient) {
  rows = Person.all.map(person => {
    page = @clients[Int(person)].get("/contribute")
    expect page.contains("logged in as {person}")
    expect page.contains("waiting for approval") != @may_upload(person)
    standing = if @approved.has(person) { "approved" } else { "not approved" }
    "{person}, {@catalog.count((_, owned) => owned.owner == person)}, {standing}"
  })

  expect accounts_on(keeper) == rows + ["kim, 0, keeper"]
}

test "with a keeper, every page is the model's" (first: [File; 3], rounds: Rounds, stack: Stack) {
  set_time_limit(120s)
  with_server(() => {
    var site = Site()
    for step in opening(first) { site.take_step(step) }

    start(["KEEPER_NAME=kim", "KEEPER_PASSWORD=kim password"])
    site.has_keeper = true
    kim = log_in("kim")
    for round in rounds {
      match round.action {
        :switch_approval => site.switch_approval(kim, round.person)
        :rescue => site.rescue(kim, round.person)
      }

      site.check_catalog(stack)
      for step in round.steps {
        site.take_step(step)
        site.check_catalog(stack)
      }

      site.check_accounts(kim)
    }

    // No file is ever frozen: even if every password is lost, each can still be taken down.
    for person in Person.all { site.rescue(kim, person) }
    for place, owned in copy site.catalog { site.take_step(:remove(owned.owner, place)) }
    expect anonymous().get("/").contains(">0 boards<")
      and anonymous().get("/").contains(">0 overlays<")
  })
}

// There are 512 different files, and this gives neighbors quite different ones.
fn numbered_file(number: Int) -> File {
  bits = number * 149 % 512
  File {
    labels: Word.all.filter(word => (bits >> Int(word)) % 2 == 1),
    claims: Word.all.filter(word => (bits >> (3 + Int(word))) % 2 == 1),
    refs: Word.all.filter(word => (bits >> (6 + Int(word))) % 2 == 1),
  }
}

fn check_whole_matrix(boards: Map<Text, File>, overlays: Map<Text, File>, page_sizes: [Int]) {
  pages = matrix_pages()
  expect pages.map(page => page.size) == page_sizes

  cells = Map.of_pairs(pages.flat_map(page => page.map((pairing, shown) => (pairing, shown))))
  for board, board_file in boards {
    for overlay, overlay_file in overlays {
      expected = expected_for([
        Named { name: board, file: board_file },
        Named { name: overlay, file: overlay_file },
      ])
      expect cells.get("{board}/{overlay}") == expected
    }
  }

  // The last page is the one that's farthest from what the other tests see.
  for pairing, shown in pages[pages.size - 1] { expect shown_on("/pairings/{pairing}") == shown }
}

test "every page of a large matrix is the model's, as its files change" {
  set_time_limit(120s)
  with_server(() => {
    (ann, bo) = (sign_up("ann"), sign_up("bo"))
    var boards = Map.of_pairs(List.filled_by(27, i => ("b{i.zero_pad(3)}", numbered_file(i))))
    var overlays =
      Map.of_pairs(List.filled_by(102, i => ("o{i.zero_pad(3)}", numbered_file(27 + i))))
    publish(ann, boards.map((name, file) => file.written_as("board", name)))
    publish(bo, overlays.map((name, file) => file.written_as("overlay", name)))
    check_whole_matrix(boards, overlays, [2_500, 50, 200, 4])

    // Every page is in the cache by now. Each of these is the last of its kind on its pages.
    boards["b026"] = numbered_file(200)
    publish(ann, [boards["b026"].written_as("board", "b026")])
    overlays["o099"] = numbered_file(201)
    publish(bo, [overlays["o099"].written_as("overlay", "o099")])
    check_whole_matrix(boards, overlays, [2_500, 50, 200, 4])

    // This moves a row from the second pages to the first.
    _ = overlays.swap_remove("o050")
    expect bo.post("/overlays/o050/remove", "", :form).status() == 303
    check_whole_matrix(boards, overlays, [2_500, 25, 200, 2])

    power_loss()
    start([])
    check_whole_matrix(boards, overlays, [2_500, 25, 200, 2])
  })
}
