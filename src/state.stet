// The stored catalog, and the rules that every change to it has to pass.
import error
import server/attachments
import server/saved_state { Tx }
import server/store
import ./compatibility { Layer, Verdict }
import ./description { Description, Kind, Name }
import ./parser { Parsed }

// A board or an overlay in the catalog. `description` is what was read from `file`, and `owner` is
// the id of the member who uploaded it.
pub data Entry {
  description: Frozen<Description>,
  file: attachments.File,
  owner: Text,
  uploaded: Moment,
}

// An entry's kind, and then its name.
pub type Key = (Text, Text)

// Every lookup makes its key here, so a name ignores case wherever it comes from.
fn key_of(kind: Kind, name: Str) -> Key { (kind.name, name.lower_ascii()) }

// A key of `label` is an entry's kind, and then a label that it declares.
pub data EntryIndexes { owner: store.Index<Text>, label: store.Index<(Text, Text)> }

pub EntryIndexes is store.Indexes<Key, Entry> {
  fn add_keys(edit self, key: Key, entry: Entry) {
    claim every label in entry.description.labels { @label.has((key.0, label)) }
    claim every added: (Text, Text) {
      if @label.has(added) { (old @label).has(added) or added.0 == key.0 }
    }

    @owner.add(entry.owner)
    for label in entry.description.labels { @label.add((key.0, label)) }
  }
}

// A keeper is a member who has this role.
pub const keeper_role = 1

pub type State {
  entries: store.Table<Key, Entry, store.InMemory, EntryIndexes> = store.Table(),
  pub has_keeper: Bool = false,
  approved: store.Table<Text, ()> = store.Table(),  // the ids of the members who are approved
}

pub State is store.Tables

pub const database = saved_state.Database<State>.new()

// What a claim uses to read the catalog.
pub spec fn State.stored(self, kind: Kind, name: Str) -> Entry? {
  @entries.row((kind.name, name.lower_ascii()))
}

pub spec fn State.overlays(self) -> List<(Key, Entry)> {
  @entries.entries().filter(((key, _)) => key.0 == "overlay")
}

// The catalog has a board of the first name and an overlay of each other one, and this is the
// verdict on that stack. The pages' claims all come down to this.
pub spec fn State.gives_verdict(self, names: [Text], verdict: Verdict) -> Bool {
  any layers: List<Layer> {
    @has_stack(names, layers) and compatibility.is_verdict_on(layers, verdict)
  }
}

pub spec fn State.has_stack(self, names: [Text], layers: [Layer]) -> Bool {
  layers.size == names.size and every at, name in names {
    @stored(if at == 0 { :board } else { :overlay }, name) is some(entry)
      and identical(entry.description, layers[at])
  }
}

// So two pages that both show such a verdict show the same one, with its reasons in the same order.
pub proof fn a_stack_has_one_verdict(state: State, names: [Text], one: Verdict, other: Verdict) {
  require state.gives_verdict(names, one), state.gives_verdict(names, other)
  claim one == other
}

// Every other entry is as it was.
pub spec fn State.differs_only_at(self, was: State, kind: Kind, name: Str) -> Bool {
  @entries.differs_only_at(was.entries, (kind.name, name.lower_ascii()))
}

pub fn State.count(self, kind: Kind) -> Int { @entries.count_under(kind.name) }

pub fn State.has(self, kind: Kind, name: Str) -> Bool { @entries.has(key_of(kind, name)) }

// Fails with 404 if there's no such entry.
pub fn State.entry(self, kind: Kind, name: Str) -> Entry {
  claim succeeds == (@stored(kind, name) is not none)
  claim if succeeds { identical(@stored(kind, name), some(result)) }

  @entries.get(key_of(kind, name)) else fail error.not_found("The catalog has no such {kind}.")
}

// Some names in alphabetical order, and the one that follows them.
pub data Listing { names: List<Text>, next: Text? }

// Makes a listing from up to one key more than its limit.
fn Listing.of(keys: [Key], limit: Size) -> Listing {
  var names = keys.map(((_, name)) => name)
  next = if names.size > limit { names.pop() } else { none }
  Listing { names, next }
}

pub fn State.listing(self, kind: Kind, from: Str, limit: Size) -> Listing {
  rows = @entries.all().under(kind.name).from(key_of(kind, from))
  Listing.of(rows.limit(limit + 1).keys(), limit)
}

// The same, of just the entries that declare a label.
pub fn State.listing_by_label(self, kind: Kind, label: Str, from: Str, limit: Size) -> Listing {
  rows = @entries.all_with_key(it => it.label, (kind.name, label)).from(key_of(kind, from))
  Listing.of(rows.limit(limit + 1).keys(), limit)
}

// All of those names, in the same order.
pub fn State.declaring(self, kind: Kind, label: Name) -> List<Text> {
  claim every name: Text {
    if name == name.lower_ascii()
        and @stored(kind, name) is some(entry)
        and entry.description.labels.has(label) {
      result.has(name)
    }
  }

  claim if kind == :overlay { result.size <= @overlays().size }

  proof @few_declare(label)
  @entries.all_with_key(it => it.label, (kind.name, label)).keys().map(((_, name)) => name)
}

pub fn State.count_declaring(self, kind: Kind, label: Str) -> Int {
  claim if kind == :overlay { result <= @overlays().size }

  proof @few_declare(label)
  @entries.count_by(it => it.label, (kind.name, label))
}

proof fn State.few_declare(self, label: Str) {
  spec rows = @entries.rows_with(it => it.label, ("overlay", label))
  claim rows.size() <= @overlays().size

  pigeonhole(rows.keys(), key => key, @overlays().map(((key, _)) => key))
}

pub fn State.names_owned_by(self, owner: Str, kind: Kind) -> List<Text> {
  @entries.all_with_key(it => it.owner, owner).under(kind.name).keys().map(((_, name)) => name)
}

pub fn State.count_owned_by(self, owner: Str) -> Int { @entries.count_by(it => it.owner, owner) }

pub fn State.is_approved(self, id: Str) -> Bool { @approved.has(id) }

// Whether this account has to be approved before it can upload.
pub fn State.is_waiting(self, id: Str, role: Int) -> Bool {
  @has_keeper and role < keeper_role and not @is_approved(id)
}

pub fn not_approved() -> error.Error {
  error.forbidden("You're waiting for approval, so you can't upload yet.")
}

pub fn State.set_approved(edit self, tx: Tx, id: Str, is_approved: Bool) {
  claim succeeds == (tx.role >= keeper_role)
  claim if succeeds {
    @is_approved(id) == is_approved and @approved.differs_only_at(old @approved, id)
  }

  if tx.role < keeper_role { fail error.forbidden("Only a keeper can do that.") }
  if is_approved { @approved.put(id, ()) } else { @approved.remove(id) }
}

// Adds an entry, or replaces the contributor's own one of that name.
pub fn State.save(edit self, tx: Tx, parsed: Parsed, file: attachments.File) {
  claim fails
    == ((old self).is_waiting(tx.user_id, tx.role)
      or ((old self).stored(parsed.kind, parsed.name) is some(was) and was.owner != tx.user_id))
  claim if succeeds {
    @stored(parsed.kind, parsed.name) is some(entry)
      and identical(entry.description.value, parsed.description)
      and identical(entry.file, file)
      and entry.owner == tx.user_id
      and @differs_only_at(old self, parsed.kind, parsed.name)
  }

  if @is_waiting(tx.user_id, tx.role) { fail not_approved() }

  key = key_of(parsed.kind, parsed.name)
  if @entries.get(key) is some(existing) and existing.owner != tx.user_id {
    fail error.conflict("Another contributor has that name. Choose another in the file.")
  }

  description = Frozen.of(parsed.description)
  @entries.put(key, Entry { description, file, owner: tx.user_id, uploaded: tx.now })
}

pub fn State.remove(edit self, tx: Tx, kind: Kind, name: Str) {
  claim succeeds == ((old self).stored(kind, name)?.owner == tx.user_id)
  claim if succeeds {
    @stored(kind, name) is none and @differs_only_at(old self, kind, name)
  }

  if @entry(kind, name).owner != tx.user_id {
    fail error.forbidden("Only the contributor who uploaded a file can remove it.")
  }

  @entries.remove(key_of(kind, name))
}

pub State is saved_state.Stored {
  keeps_members = true
  keeps_files = true

  fn rules(before: State, after: State, edit tx: Tx) {
    // A new table won't compile until it's listed here.
    State { entries, has_keeper, approved } = after

    only_own_entries = entries.all_old_rows(before.entries, entry => entry.owner == tx.user_id)
      and entries.all_new_values(before.entries, entry => entry.owner, id => id == tx.user_id)
    kept_only_own = tx.keeps_rule("a contributor changes only their own entries", only_own_entries)
    proved require kept_only_own

    is_trusted = not before.has_keeper or tx.role >= keeper_role or before.is_approved(tx.user_id)
    no_strangers = is_trusted or entries.all_changes(before.entries, (_, _, entry) => entry is none)
    kept_no_strangers = tx.keeps_rule("an account that's waiting can only remove", no_strangers)
    proved require kept_no_strangers

    keeper_stays = has_keeper or not before.has_keeper
    kept_keeper_stays = tx.keeps_rule("a site that has had a keeper still has one", keeper_stays)
    proved require kept_keeper_stays

    same_approvals = approved.all_changes(before.approved, (_, _, _) => false)
    by_keeper = same_approvals or tx.role >= keeper_role
    kept_by_keeper = tx.keeps_rule("only a keeper changes who is approved", by_keeper)
    proved require kept_by_keeper

    files_stay = same_approvals or entries.all_changes(before.entries, (_, _, _) => false)
    kept_files_stay = tx.keeps_rule("a change of approval changes no entry", files_stay)
    proved require kept_files_stay

    tx.guard_rule(
      "a contributor has at most 1,000 entries",
      entries.count_by(it => it.owner, tx.user_id) <= 1_000,
      message: "You already have 1,000 files in the catalog. Remove one first.",
    )
  }
}
