// The stored data, and the rules that every change to it follows.
import server/private_rows { Private }
import server/saved_state { Tx }
import server/store
import ./kit { Kit }
import ./mixture { Mixture }
import ./palette { Palette }
import ./target { Target }

pub const teacher_role = 1
const max_mixtures = 1_000

pub type State {
  pub palettes: store.Table<Text, Palette> = store.Table(),
  pub targets: store.Table<(Text, Text), Target> = store.Table(),  // by palette and id
  pub kits: store.Table<(Text, Text), Private<Kit>> = store.Table(),  // by student and palette
  pub mixtures: store.Table<(Text, Text), Private<Mixture>> = store.Table(),  // by student and id
}

pub State is store.Tables

pub const database = saved_state.Database<State>.new()

pub fn State.palette_of(self, mixed: Mixture) -> Palette {
  @palettes.get(mixed.palette) else panic("a palette is never removed")
}

// Deletes a removed member's rows. The library calls it as that member.
pub fn State.remove_member(edit self, edit tx: Tx, _member_id: Str) {
  // A new table won't compile until it's listed here. What a teacher published stays.
  State { palettes: _, targets: _, kits: _, mixtures: _ } = self
  _ = @kits.remove_range(:under(tx.user_id))
  _ = @mixtures.remove_range(:under(tx.user_id))
}

// Whether a row that was saved or removed is filed under this student, and is hers to read.
fn is_own<T>(student: Str, key: (Text, Text), row: Private<T>?) -> Bool {
  key.0 == student and (row is none or row?.owner == student)
}

pub State is saved_state.Stored {
  keeps_members = true

  // This runs after every change, whichever route made it. If a rule is broken, nothing is saved.
  fn rules(before: State, after: State, edit tx: Tx) {
    // A new table won't compile until it's listed here.
    State { palettes, targets, kits, mixtures } = after
    is_teacher = tx.role >= teacher_role

    by_teacher = palettes.all_changes(before.palettes, (_, _, _) => is_teacher)
      and targets.all_changes(before.targets, (_, _, _) => is_teacher)
    kept_by_teacher = tx.keeps_rule("only a teacher sets palettes and targets", by_teacher)
    proved require kept_by_teacher

    // Students' rows refer to a palette's paints and bands by position.
    same_palettes = palettes.all_old_rows(before.palettes, _ => false)
    kept_same_palettes = tx.keeps_rule("a palette never changes", same_palettes)
    proved require kept_same_palettes

    own_rows = kits.all_changes(before.kits, (key, _, row) => is_own(tx.user_id, key, row))
      and mixtures.all_changes(before.mixtures, (key, _, row) => is_own(tx.user_id, key, row))
    kept_own_rows = tx.keeps_rule("a student changes only her own rows", own_rows)
    proved require kept_own_rows

    tx.guard_rule(
      "a student has at most 1,000 mixtures",
      mixtures.count_under(tx.user_id) <= max_mixtures,
      message: "You have 1,000 mixtures. Delete one to make room.",
    )
  }
}
