# Reviews

## 2027-01-08, of afc0927

Each example is a new student with the palette, tubes and spoonful of README's first lesson, a
tolerance of 1, and no amount. "Flesh" is that lesson's target.

### Bugs

README warns that the search may miss a plan. These two are far worse than the near misses that it
describes, and its survey leaves them out: it has only mixtures that weigh more than a spoonful, with
advice that's predicted to match. Both are rare, and were seen mostly after a small first guess. Of
72,598 drawn mixtures that one known addition would match, 58 were told to use over four times that
addition's paint, and 56 were told that they're stuck.

**1. She's told to empty a tube when four dabs would match.**
- Input: the target is [0.039, 0.09, 0.517]. She begins with 1 ochre, and measures
  [0.056, 0.284, 0.485].
- Right answer: about 1 ochre and 3 red, which wastes 250 mg and is predicted to come to 0.09. The
  coach gives that advice itself if those are her only dabs, or if she sends `need_mg: 1`. Taking
  that step gives a match. The spec is about not wasting paint, and mixed paint can't be had back.
- What it did: "Add 72 dabs of ochre and 100 dabs of red, then measure again." That's all her red,
  and 12,200 mg, or 49 times the paint, to land further off, at 0.49.
- Another: the target is [0.441, 0.694, 0.799]. She begins with 4 white, and measures
  [0.868, 0.905, 0.905]. She's told to add all her 196 white and 61 ochre (45,300 mg), though 6 white
  and 3 ochre (1500 mg) make the target exactly.

**2. She's told that nothing in her kit helps when four dabs would match.**
- Input: the target is [0.053, 0.222, 0.49]. She begins with 3 ochre, and measures
  [0.056, 0.284, 0.485], which is 3.51 away.
- Right answer: a match, such as 3 ochre and 1 red, predicted to come to 0.51. The coach gives that
  advice itself if she has only 4 ochre and 1 red left, or if she sends `need_mg: 1`. Adding 4 ochre
  and 1 red makes the target exactly. Having more paint shouldn't leave her stuck.
- What it did: `stuck`, "Nothing in your kit seems to help enough. Restock it, or start a new
  mixture.", with 200 white, 97 ochre and 100 red in her tubes.
- It's commoner with low tubes. On drawn palettes of three paints, with 3 to 20 dabs left of each,
  trying every combination found a match for 154 of 5,687 students who were told that they're stuck.

### For the owner to decide

NOTES.md or the ticket allows each of these, but each can hurt a student.

1. **A mistyped step can't be taken back if the next measurement matches.** That's the likely outcome
   when she has done as she was told. For flesh, she begins with 40 white and 16 ochre, measures, and
   is told to add 7 red. She adds 7, types 70, and measures [0.345, 0.516, 0.769]. The recipe is saved
   with 70 red, her tube is 63 dabs short, and her red's strength is 0.218 against 2.145 for white.
   The undo gets 409 `matched`. Should the step before a match be open to an undo?
2. **Doing as she's told after an undo can save a wrong recipe.** As above, but she undoes before she
   measures. Her advice is "Mix well, and measure the color.", and the 7 red are still in her bowl.
   She measures [0.345, 0.516, 0.769], and a recipe for flesh with no red is saved for good. Should
   she be told to record what she really added first?
3. **Deleting any mixture can make an undo lose what the coach knew, against rule 14.** She has 60
   measurements, of which only the oldest three have red, and her red's strength is 1.586. She
   records and measures three mistaken steps with red, deletes another mixture that she never
   measured, and undoes all three. Her red's strength is now 1, from 0 measurements. Without the
   deletion it's 1.586 again, from 3. Deleting the mistaken mixture, in place of the undos, loses
   those three too, though NOTES.md says that each paint keeps its latest three. Should a deletion
   leave her other mixtures' measurements alone?
4. **An undo after she has corrected her kit makes up paint.** She adds 7 of her 100 red, types 70,
   and puts her kit with the true 93. She then undoes and records 7. Her tube shows 156, with no
   warning, so she could be told to add dabs that she doesn't have. Should that undo warn her, or be
   refused?

### Also tried, with nothing wrong

All against the built server:
- Another student, a teacher and a stranger on her mixture and kit. A student's name given as
  `TEACHER_NAME`. Leaving, and joining again under the same name.
- One `idempotency-key` sent eight times at once, on another mixture, and after a kill and a restart.
  Racing undos, racing steps for the last dabs, and 20 students measuring at once.
- Malformed and extreme steps, colors and paging. About 86,000 measurements on drawn palettes, with
  coefficients from 0 to 1,000,000 and up to 16 paints and 40 bands. None failed, and the slowest
  took 0.22 s.
- About 33,000 simulated lessons, none of which went round in circles. In about 22,000 drawn mixtures
  with an amount and a known full plan, the advice was always full.
- 200 steps with long names of emoji and quotes, then every one after the first undone, each to the
  exact earlier recipe. A retry of a 2 MB reply gets 409 `already_done`, and isn't counted twice.
  1,000 mixtures, paged, restarted and deleted with the account.
