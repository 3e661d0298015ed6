// The stored data, and the rules that every change to it follows.
import error
import server/saved_state { Tx }
import server/store

// The role that server/members gives the admin.
pub const admin_role = 1

pub type SubjectName = Text
  where 1 <= it.size <= 40 and it.bytes.all(byte => byte is 'a'..='z' | '0'..='9' | '-'),
    "must have 1 to 40 lower-case letters, digits and hyphens"

pub type Keyword = Text where not it.is_blank() and it.size <= 100, "must have 1 to 100 bytes"
pub type Keywords = List<Keyword> where it.size <= 200, "must have at most 200 keywords"

// This subject always exists, and takes the questions that fit no other.
pub const general: SubjectName = "general"

pub type Subjects = List<SubjectName> where it.size <= 200, "must have at most 200 subjects"

// An expert is someone who has subjects.
pub data Person { name: Text, is_salesperson: Bool = false, subjects: Subjects = [] }

pub type State {
  pub subjects: store.Table<Text, Keywords> = store.Table(),
  pub people: store.Table<Text, Person> = store.Table(),  // by account id
}

pub State is store.Tables

pub fn State.check_subject(self, subject: Str) {
  if subject != general and not @subjects.has(subject) {
    fail error.bad_request("There is no such subject.", code: "unknown_subject")
  }
}

pub const database = saved_state.Database<State>.new()

pub State is saved_state.Stored {
  keeps_members = true

  fn rules(before: State, after: State, edit tx: Tx) {
    // A new table won't compile until it's listed here.
    State { subjects, people } = after

    is_admin = tx.role >= admin_role
    by_admin = subjects.all_changes(before.subjects, (_, _, _) => is_admin)
      and people.all_changes(before.people, (_, _, _) => is_admin)
    tx.guard_rule("only the admin edits people and subjects", by_admin)
  }
}
