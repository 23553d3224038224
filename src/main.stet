// A service that tells a painting student which dabs to add next to reach a target color.
//
// What must never happen, and what stops it:
// - A student gets bad advice. `coach.advice` claims a promise from coach/promises.stet against
//   each of these:
//   - A plan needs paint that she lacks, isn't predicted to help, or would miss and gain too little
//     to see (`shows_only_good_plans`).
//   - She's told to restart when carrying on is better, or the reverse (`advises_the_better_kind`).
//   - She's advised a match when the coach has found a plan that beats it. Or she's stuck, or has
//   no
//     alternative, when a worthwhile plan was found (`does_justice_to`).
//   - She's stuck, or told to waste more paint, when up to four dabs would match, whatever the
//     search proposes (`matches_as_well_as`).
//   - She's shown a plan that would miss or leave her short when the coach has found one that would
//     do neither (`shows_only_full_plans`).
//   - She's shown a third clean start (`shows_no_third_clean_start`).
// - A student is told to use more paint, with no warning, after two steps that should have matched
//   and changed too little. The claims on `advice_view`, `Progress.is_stalled` and
//   `Bench.take_step` rule that out, and the fourth claim below stops a route from bypassing
//   them.
// - A reply misstates the advice or how short she'd be, or suggests a step that would be refused.
//   The claims in advice_view.stet, and on a mixture's and a saved recipe's replies, rule those
//   out.
// - A student sets a palette or a target. `State.rules` refuses that, whichever route tries.
// - Someone reads or changes another student's rows. The first claim below and those in access.stet
//   rule out reading, and `State.rules` refuses a change.
// - Paint goes missing from a recipe. The claims on `Recipe` and `Mixture.take_step` rule that out.
// - A step is saved without its kit, or the reverse. `State.rules` refuses the first, and the
//   second claim below rules out the other. Only tests stop a route from editing `tubes` itself.
// - An undo leaves a trace in her recipe, costs her paint, or leaves the step's measurement in her
//   strengths. The claims on `undo_reverses_step` and `record_undo` rule those out. `State.rules`
//   refuses to drop a step unless its dabs go back, and the third claim below rules out the
//   reverse.
// - Deleting a mixture loses another's measurements. A claim on `Strengths.forget` rules that out.
// - One bad swatch outweighs two good ones. Only the drawn tests in strengths.tests stop that.
// - A match is confirmed without a measurement. The claims on `Mixture` rule that out.
// - A saved recipe changes, or a mixture's amount does, or its steps do other than by adding to
//   them or taking back the last. `State.rules` refuses those.

import cores
import settings
import system
import server/auth
import server/config
import server/http
import server/members
import server/private_rows
import server/saved_state
import ./access
import ./accounts
import ./bench
import ./kit
import ./kit_routes
import ./mixture
import ./mixture_routes
import ./palette_routes
import ./recipe_routes
import ./state { database, teacher_role }

// A student's row can only be read for her, once she's signed in or in a change that's made for
// her.
claim never uses private_rows.read_as except [access.viewer_for, access.writer_for]

// Dabs only leave a kit for a step in the two functions that are proved to save that step.
claim never uses kit.Kit.use_up except [mixture_routes.record_start, mixture_routes.record_step]

// They only go back in the one that's proved to save the recipe without them.
claim never uses kit.Kit.put_back except [mixture_routes.record_undo]

// Any step after her first dabs is noted with the model's prediction, which the warning needs.
claim never uses mixture.Mixture.take_step except [mixture.start, bench.Bench.take_step]

fn add_routes(edit router: http.Router<Text>) {
  accounts.add_routes(edit router)
  palette_routes.add_routes(edit router)
  kit_routes.add_routes(edit router)
  mixture_routes.add_routes(edit router)
  recipe_routes.add_routes(edit router)
  router.health("/healthz", () => true)
}

fn sign_in(request: http.SignInRequest) -> auth.SignIn<Text> {
  members.identify_caller(request, database.members())
}

// HOSTS lists the names that the server answers to, and DATA is the folder for its data.
// TEACHER_NAME and TEACHER_PASSWORD add a teacher. Everyone who signs up is a student.
fn main() {
  system.private_file_modes()  // so that this machine's other users can't read what it saves
  host = settings.host("HOST") else "127.0.0.1"
  port = settings.port("PORT") else 8080

  http_config = http.Config {
    max_body: 65_536,
    staff_role: teacher_role,
    logged_params: ["palette", "id"],
  }

  // Check the settings first, since opening the data may upgrade it, and that can't be undone.
  http_config.validate(host)
  with saved_state.Store = database.open() {
    members.add_admin_from_env("TEACHER_NAME", "TEACHER_PASSWORD", database, role: teacher_role)
    cores.each(config.core_count(port), _ => {
      http.serve(
        host,
        port,
        http_config,
        sign_in,
        http.coded_errors,
        add_routes,
        store: database.upkeep(),
      )
    })
  }
}
