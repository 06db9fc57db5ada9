// Holds every password that's set after sign-up to the same rules as at sign-up.
//
// The library refuses a short or common password whenever it hashes one. But it only refuses an
// account's own name at sign-up, so this module does that everywhere else.
import error
import settings
import unicode
import server/members { Member }
import server/saved_state { Tx }
import ./state { database }

const own_name_refusal: Literal = "the password can't be the name that the account signs in with"

// A password that the library has accepted, for whichever account. Only `set` can use its hash.
pub type Hashed { typed: Text, hash: members.PasswordHash }

// Fails with 400 if it's too short, too long or too common. It's slow, so call it before a change.
pub fn hash(typed: Str) -> Hashed {
  Hashed { typed, hash: members.hash_password(typed, database) }
}

// Gives an account this password, which also ends its sessions. Fails with 400 if it's their name.
pub inline fn set(edit tx: Tx, member: Member, password: Hashed, permission: members.Permission) {
  if is_own_name(password.typed, member.name) { fail error.bad_request("{own_name_refusal}") }

  members.set_password(edit tx, member.id, password.hash, permission, database)
}

// Reads KEEPER_PASSWORD, and refuses what hashing it won't: a keeper's own name, or bytes that
// aren't text. It doesn't need the site's data to be open.
pub fn from_settings(keeper: Str) -> settings.Secret? {
  password = try settings.secret("KEEPER_PASSWORD")
  typed = password.expose().exact_bytes().into_text()
    else fail settings.invalid("KEEPER_PASSWORD", "has to be UTF-8")

  if is_own_name(typed, keeper) {
    fail settings.invalid("KEEPER_PASSWORD", "{own_name_refusal}")
  }

  password
}

// Like `hash`, for a password from `from_settings`.
pub fn hash_setting(password: settings.Secret) -> Hashed {
  hash(password.expose()) catch refusal {
    if refusal.status != 400 { fail refusal }
    fail settings.invalid("KEEPER_PASSWORD", "{refusal.public_message()}")
  }
}

// Neither its case nor the spaces around it make a difference.
fn is_own_name(password: Str, name: Str) -> Bool { caseless(password) == caseless(name) }

// This isn't `unicode.name_key`, since sign-up also takes Turkish's İ and ı for an i.
fn caseless(typed: Str) -> Text {
  folded = unicode.fold_simple(unicode.nfc(unicode.trim(typed)))
  folded.replace("ß", "ss").replace("İ", "i").replace("ı", "i")
}
