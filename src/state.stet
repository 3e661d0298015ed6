// The stored data, and the rules that every change to it follows.
import server/saved_state { Tx }
import server/store

// The role that server/members gives the admin.
pub const admin_role = 1

pub type SubjectName = Text
  where 1 <= it.size <= 40 and it.bytes.all(byte => byte is 'a'..='z' | '0'..='9' | '-'),
    "must have 1 to 40 lower-case letters, digits and hyphens"

pub type Keyword = Text where not it.is_blank() and it.size <= 100, "must have 1 to 100 bytes"
pub type Keywords = List<Keyword> where it.size <= 200, "must have at most 200 keywords"

pub type State { pub subjects: store.Table<Text, Keywords> = store.Table() }
pub State is store.Tables

pub const database = saved_state.Database<State>.new()

pub State is saved_state.Stored {
  keeps_members = true

  fn rules(before: State, after: State, edit tx: Tx) {
    // A new table won't compile until it's listed here.
    State { subjects } = after

    by_admin = subjects.all_changes(before.subjects, (_, _, _) => tx.role >= admin_role)
    tx.guard_rule("only the admin edits subjects", by_admin)
  }
}
