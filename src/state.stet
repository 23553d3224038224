// The stored data, and the rules that every change to it follows.
import server/private_rows { Private }
import server/saved_state { Tx }
import server/store
import ./access { Viewer }
import ./kit { Kit }
import ./mixture { accounts_for, gives_back, Mixture }
import ./palette { Palette }
import ./target { Target }

pub const teacher_role = 1
const max_mixtures = 1_000

pub type State {
  pub palettes: store.Table<Text, Palette> = store.Table(),
  pub targets: store.Table<(Text, Text), Target> = store.Table(),  // by palette and id
  pub kits: store.Table<(Text, Text), Private<Kit>> = store.Table(),  // by student and palette
  pub mixtures: store.Table<(Text, Text), Private<Mixture>> = store.Table(),  // by student and id
}

pub State is store.Tables

pub const database = saved_state.Database<State>.new()

pub fn State.palette_of(self, mixed: Mixture) -> Palette {
  @palettes.get(mixed.palette) else panic("a palette is never removed")
}

// Deletes a removed member's rows. The library calls it as that member.
pub fn State.remove_member(edit self, edit tx: Tx, _member_id: Str) {
  // A new table won't compile until it's listed here. What a teacher published stays.
  State { palettes: _, targets: _, kits: _, mixtures: _ } = self
  _ = @kits.remove_range(:under(tx.user_id))
  _ = @mixtures.remove_range(:under(tx.user_id))
}

// Whether a row that was saved or removed is filed under this student, and is hers to read.
fn is_own<T>(student: Str, key: (Text, Text), row: Private<T>?) -> Bool {
  key.0 == student and (row is none or row?.owner == student)
}

// Someone else's row counts as missing here, since another rule refuses any change to it.
fn opened<T: Copy>(viewer: Viewer, row: Private<T>?) -> T? { viewer.open(try row) }

// This doesn't call `is_matched`, or a mistake there would change the rule along with the routes.
fn is_saved_recipe(row: Mixture?) -> Bool {
  row is some(mixed)
    and mixed.measurement is some(latest)
    and latest.distance <= mixed.target.tolerance
}

// It may gain steps, or lose its last one unless that's also its first.
fn keeps_its_past(old_row: Mixture?, new_row: Mixture?) -> Bool {
  (some(was), some(now)) = (old_row, new_row) else return true
  (earlier, later) = (was.recipe.steps, now.recipe.steps)
  is_undo = later.size > 0 and later.size == earlier.size - 1
  kept = if is_undo { later.size } else { earlier.size }
  now.palette == was.palette
    and now.target == was.target
    and now.need_mg == was.need_mg
    and later.size >= kept
    and later[..kept] == earlier[..kept]
}

fn step_count(row: Mixture?) -> Size { row?.recipe.steps.size else 0 }

pub State is saved_state.Stored {
  keeps_members = true

  // This runs after every change, whichever route made it. If a rule is broken, nothing is saved.
  fn rules(before: State, after: State, edit tx: Tx) {
    // A new table won't compile until it's listed here.
    State { palettes, targets, kits, mixtures } = after
    is_teacher = tx.role >= teacher_role

    by_teacher = palettes.all_changes(before.palettes, (_, _, _) => is_teacher)
      and targets.all_changes(before.targets, (_, _, _) => is_teacher)
    kept_by_teacher = tx.keeps_rule("only a teacher sets palettes and targets", by_teacher)
    proved require kept_by_teacher

    // Students' rows refer to a palette's paints and bands by position.
    same_palettes = palettes.all_old_rows(before.palettes, _ => false)
    kept_same_palettes = tx.keeps_rule("a palette never changes", same_palettes)
    proved require kept_same_palettes

    own_rows = kits.all_changes(before.kits, (key, _, row) => is_own(tx.user_id, key, row))
      and mixtures.all_changes(before.mixtures, (key, _, row) => is_own(tx.user_id, key, row))
    kept_own_rows = tx.keeps_rule("a student changes only her own rows", own_rows)
    proved require kept_own_rows

    // A student may delete a mixture, but these two rules limit how it's edited.
    viewer = access.writer_for(tx)
    recipes_stay = mixtures.all_changes(before.mixtures, (_, was, now) => {
      was is none or now is none or not is_saved_recipe(opened(viewer, was))
    })

    kept_recipes_stay = tx.keeps_rule("a saved recipe never changes", recipes_stay)
    proved require kept_recipes_stay

    past_stays = mixtures.all_changes(before.mixtures, (_, was, now) => {
      keeps_its_past(opened(viewer, was), opened(viewer, now))
    })

    kept_past_stays = tx.keeps_rule("a mixture keeps its target, amount and steps", past_stays)
    proved require kept_past_stays

    // Only one mixture gains steps at a time, so two can't both account for the same dabs.
    dabs_move = mixtures.all_changes(before.mixtures, (key, was, now) => {
      mixed = opened(viewer, now) else return true
      known = step_count(opened(viewer, was))
      if mixed.recipe.steps.size <= known { return true }
      kit_before = access.kit(before, viewer, mixed.palette) else return false
      kit_after = access.kit(after, viewer, mixed.palette) else return false
      accounts_for(mixed.recipe.steps[known..], kit_before, kit_after)
        and mixtures.all_changes(before.mixtures, (other, other_was, other_now) => {
          other == key
            or step_count(opened(viewer, other_now)) <= step_count(opened(viewer, other_was))
        })
    })

    kept_dabs_move = tx.keeps_rule("the dabs that enter a recipe leave her kit", dabs_move)
    proved require kept_dabs_move

    // A mixture that loses a step is the only one that changes, for the same reason.
    dabs_return = mixtures.all_changes(before.mixtures, (key, was, now) => {
      (some(mixed), some(undone)) = (opened(viewer, was), opened(viewer, now)) else return true
      left = undone.recipe.steps.size
      if mixed.recipe.steps.size <= left { return true }
      kit_before = access.kit(before, viewer, mixed.palette) else return false
      kit_after = access.kit(after, viewer, mixed.palette) else return false
      gives_back(mixed.recipe.steps[left].move.dabs, kit_before, kit_after)
        and mixtures.all_changes(before.mixtures, (other, _, _) => other == key)
    })

    kept_dabs_return = tx.keeps_rule("the dabs that leave a recipe go back in her kit", dabs_return)
    proved require kept_dabs_return

    tx.guard_rule(
      "a student has at most 1,000 mixtures",
      mixtures.count_under(tx.user_id) <= max_mixtures,
      message: "You have 1,000 mixtures. Delete one to make room.",
    )
  }
}
