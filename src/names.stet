// The history shows people by name, so two accounts mustn't have names that read alike, even at
// different times.
import calls
import unicode
import server/account as logins
import server/backend { Tx }
import ./state { State, UserName }

// Only letters, accents and digits count, since a reader wouldn't notice a second space, a curly
// apostrophe or a character that has no width.
pub fn read_alike(a: Str, b: Str) -> Bool { key(a) == key(b) }

fn key(name: Str) -> Text {
  var visible = ""
  for char in unicode.nfkc(name).chars {
    if unicode.is_word_char(char) and not unicode.is_default_ignorable(char) {
      visible.push_char(char)
    }
  }

  unicode.name_key(visible)
}

// Comparing letters is only enough if nothing unseen can hide them or turn them round. Any kind of
// space is allowed, since NFKC makes it an ordinary one.
pub fn is_legible(name: Str) -> Bool { logins.is_visible_name(unicode.trim(unicode.nfkc(name))) }

// Until someone accepts their invitation, nothing has been saved under its name.
fn is_invitee(tx: Tx, user_id: Str) -> Bool { tx.members.get(user_id)?.invited == true }

fn is_taken(db: State, user_id: Str, name: Str) -> Bool {
  db.names.all().to_list().any(((id, other)) => id != user_id and read_alike(other, name))
}

fn was_taken(db: State, user_id: Str, name: Str) -> Bool {
  db.former_names.all().keys().any(((id, other)) => id != user_id and read_alike(other, name))
}

pub fn set(edit db: State, tx: Tx, user_id: Str, name: UserName) {
  // Nobody is refused a name just because it was once their own.
  claim fails
    == (not is_legible(name)
      or any (id, other) in (old db).names.entries() { id != user_id and read_alike(other, name) }
      or any ((id, other), _) in (old db).former_names.entries() {
        id != user_id and read_alike(other, name)
      })

  claim if succeeds { db.names.row(user_id) == name }

  if is_taken(db, user_id, name) { fail calls.invalid("A colleague already has that name.") }
  if was_taken(db, user_id, name) {
    fail calls.invalid("A colleague has had that name, so it stays theirs.")
  }

  if not is_legible(name) {
    fail calls.invalid("That name has a character that can't be seen. Try typing it afresh.")
  }

  if db.names.get(user_id) is some(was) and was != name and not is_invitee(tx, user_id) {
    db.former_names.put((user_id, was), ())
  }

  db.names.put(user_id, name)
}

// Names a new account when there's nobody to ask for another name, so it adds a number if it has
// to.
pub fn add_numbered(edit db: State, user_id: Str, wanted: Str) {
  var name = Text(wanted), number = 1
  while is_taken(db, user_id, name) or was_taken(db, user_id, name) {
    number += 1
    name = "{wanted} {number}"
  }

  if not is_legible(name) { panic("the app's own names are plain") }
  db.names.insert(user_id, UserName.of(name) else panic("the app's own names are short"))
}
