// The stored data, and the rules that every change to it follows.
import server/private_rows { Private }
import server/saved_state { Tx }
import server/store
import ./kit { Kit }
import ./palette { Palette }
import ./target { Target }

pub const teacher_role = 1

pub type State {
  pub palettes: store.Table<Text, Palette> = store.Table(),
  pub targets: store.Table<(Text, Text), Target> = store.Table(),     // by palette and id
  pub kits: store.Table<(Text, Text), Private<Kit>> = store.Table(),  // by student and palette
}

pub State is store.Tables

pub const database = saved_state.Database<State>.new()

// Deletes a removed member's rows. The library calls it as that member.
pub fn State.remove_member(edit self, edit tx: Tx, _member_id: Str) {
  // A new table won't compile until it's listed here. What a teacher published stays.
  State { palettes: _, targets: _, kits: _ } = self
  _ = @kits.remove_range(:under(tx.user_id))
}

// Whether a row that was saved or removed is filed under this student, and is hers to read.
fn is_own<T>(student: Str, key: (Text, Text), row: Private<T>?) -> Bool {
  key.0 == student and (row is none or row?.owner == student)
}

pub State is saved_state.Stored {
  keeps_members = true

  // This runs after every change, whichever route made it. If a rule is broken, nothing is saved.
  fn rules(before: State, after: State, edit tx: Tx) {
    State { palettes, targets, kits } = after  // A new table won't compile until it's listed here.
    is_teacher = tx.role >= teacher_role

    by_teacher = palettes.all_changes(before.palettes, (_, _, _) => is_teacher)
      and targets.all_changes(before.targets, (_, _, _) => is_teacher)
    tx.guard_rule("only a teacher sets palettes and targets", by_teacher)

    // Students' rows refer to a palette's paints and bands by position.
    tx.guard_rule("a palette never changes", palettes.all_old_rows(before.palettes, _ => false))

    own_kits = kits.all_changes(before.kits, (key, _, row) => is_own(tx.user_id, key, row))
    tx.guard_rule("a student changes only her own rows", own_kits)
  }
}
