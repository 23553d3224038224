# Reviews

## 2027-01-08, of afc0927

Each example is a new student with the palette, tubes and spoonful of README's first lesson, a
tolerance of 1, and no amount. "Flesh" is that lesson's target.

### Bugs

README warns that the search may miss a plan. These two are far worse than the near misses that it
describes, and its survey leaves them out: it has only mixtures that weigh more than a spoonful, with
advice that's predicted to match. Both are rare, and were seen mostly after a small first guess. Of
72,598 drawn mixtures that one known addition would match, 58 were told to use over four times that
addition's paint, and 56 were told that they're stuck.

**1. She's told to empty a tube when four dabs would match.**
- Input: the target is [0.039, 0.09, 0.517]. She begins with 1 ochre, and measures
  [0.056, 0.284, 0.485].
- Right answer: about 1 ochre and 3 red, which wastes 250 mg and is predicted to come to 0.09. The
  coach gives that advice itself if those are her only dabs, or if she sends `need_mg: 1`. Taking
  that step gives a match. The spec is about not wasting paint, and mixed paint can't be had back.
- What it did: "Add 72 dabs of ochre and 100 dabs of red, then measure again." That's all her red,
  and 12,200 mg, or 49 times the paint, to land further off, at 0.49.
- Another: the target is [0.441, 0.694, 0.799]. She begins with 4 white, and measures
  [0.868, 0.905, 0.905]. She's told to add all her 196 white and 61 ochre (45,300 mg), though 6 white
  and 3 ochre (1500 mg) make the target exactly.

**2. She's told that nothing in her kit helps when four dabs would match.**
- Input: the target is [0.053, 0.222, 0.49]. She begins with 3 ochre, and measures
  [0.056, 0.284, 0.485], which is 3.51 away.
- Right answer: a match, such as 3 ochre and 1 red, predicted to come to 0.51. The coach gives that
  advice itself if she has only 4 ochre and 1 red left, or if she sends `need_mg: 1`. Adding 4 ochre
  and 1 red makes the target exactly. Having more paint shouldn't leave her stuck.
- What it did: `stuck`, "Nothing in your kit seems to help enough. Restock it, or start a new
  mixture.", with 200 white, 97 ochre and 100 red in her tubes.
- It's commoner with low tubes. On drawn palettes of three paints, with 3 to 20 dabs left of each,
  trying every combination found a match for 154 of 5,687 students who were told that they're stuck.

### For the owner to decide

NOTES.md or the ticket allows each of these, but each can hurt a student.

1. **A mistyped step can't be taken back if the next measurement matches.** That's the likely outcome
   when she has done as she was told. For flesh, she begins with 40 white and 16 ochre, measures, and
   is told to add 7 red. She adds 7, types 70, and measures [0.345, 0.516, 0.769]. The recipe is saved
   with 70 red, her tube is 63 dabs short, and her red's strength is 0.218 against 2.145 for white.
   The undo gets 409 `matched`. Should the step before a match be open to an undo?
2. **Doing as she's told after an undo can save a wrong recipe.** As above, but she undoes before she
   measures. Her advice is "Mix well, and measure the color.", and the 7 red are still in her bowl.
   She measures [0.345, 0.516, 0.769], and a recipe for flesh with no red is saved for good. Should
   she be told to record what she really added first?
3. **Deleting any mixture can make an undo lose what the coach knew, against rule 14.** She has 60
   measurements, of which only the oldest three have red, and her red's strength is 1.586. She
   records and measures three mistaken steps with red, deletes another mixture that she never
   measured, and undoes all three. Her red's strength is now 1, from 0 measurements. Without the
   deletion it's 1.586 again, from 3. Deleting the mistaken mixture, in place of the undos, loses
   those three too, though NOTES.md says that each paint keeps its latest three. Should a deletion
   leave her other mixtures' measurements alone?
4. **An undo after she has corrected her kit makes up paint.** She adds 7 of her 100 red, types 70,
   and puts her kit with the true 93. She then undoes and records 7. Her tube shows 156, with no
   warning, so she could be told to add dabs that she doesn't have. Should that undo warn her, or be
   refused?

### Also tried, with nothing wrong

All against the built server:
- Another student, a teacher and a stranger on her mixture and kit. A student's name given as
  `TEACHER_NAME`. Leaving, and joining again under the same name.
- One `idempotency-key` sent eight times at once, on another mixture, and after a kill and a restart.
  Racing undos, racing steps for the last dabs, and 20 students measuring at once.
- Malformed and extreme steps, colors and paging. About 86,000 measurements on drawn palettes, with
  coefficients from 0 to 1,000,000 and up to 16 paints and 40 bands. None failed, and the slowest
  took 0.22 s.
- About 33,000 simulated lessons, none of which went round in circles. In about 22,000 drawn mixtures
  with an amount and a known full plan, the advice was always full.
- 200 steps with long names of emoji and quotes, then every one after the first undone, each to the
  exact earlier recipe. A retry of a 2 MB reply gets 409 `already_done`, and isn't counted twice.
  1,000 mixtures, paged, restarted and deleted with the account.

## 2027-01-08, of 954bd88

The code is as in the review above, so its findings stand. This one looked at paints and measurements
that don't quite fit the model, at how strengths are learned, and at the stored data. Each example is
set up as above, the target is flesh, and dabs are white, ochre, red.

### Bugs

**1. She's promised a match again and again, and gets no closer, until her white is gone.**
- Input: her ochre is a little duller than the teacher's, with an absorption of 0.25 in the red band
  in place of 0.15. Her paints then come no closer to flesh than about 1.1. She begins with 40, 16, 0,
  measures correctly to three places, and does as she's told.

  | She measures | Distance | She's told to add | Predicted |
  |-|-|-|-|
  | [0.395, 0.662, 0.731] | 5.53 | 12, 4, 10 | 0.98 |
  | [0.345, 0.508, 0.728] | 1.17 | 13, 5, 2 | 0.98 |
  | [0.347, 0.512, 0.728] | 1.19 | 18, 6, 4 | 0.95 |
  | [0.348, 0.509, 0.73] | 1.15 | 17, 7, 3 | 0.98 |
  | [0.347, 0.509, 0.729] | 1.16 | 18, 6, 4 | 1 |
  | [0.348, 0.507, 0.73] | 1.15 | 23, 9, 4 | 0.99 |
  | [0.348, 0.509, 0.73] | 1.15 | 30, 11, 6 | 0.97 |
  | [0.348, 0.508, 0.73] | 1.15 | 29, 12, 6 | 1 |
  | [0.346, 0.507, 0.728] | 1.18 | nothing: `stuck` | |

- Right answer: `stuck`, or at least a warning, once a step or two has changed nothing. Each of those
  additions is just more of the mixture that she has already measured. Rule 2 is met to the letter,
  since each is predicted to match. But the spec is about not wasting paint, and the owner has twice
  asked that she not be led on: by steps that gain nothing, and by clean starts that go in circles.
- What it did: after the first correction, seven more steps used 36,650 mg, including her last 148
  white, to go from 1.17 to 1.18. It stopped only when that tube was empty, and told her to restock.
  With ten times the paint it took 32 steps and all 2,000 white, and ended at 1.13. With the usual
  tubes and a `need_mg` of 5000 it also used all her white.
- How often: of 500 drawn lessons with each absorption up to 20% off the teacher's, 6 had three or
  more steps that were predicted to match, didn't, and gained under 0.5. One ended stuck with an
  empty tube. With a meter that reads 5% low, 9 had three such steps, though all matched in the end.
  With paints that differ only in strength and a true meter, none did.

**2. One bad swatch outweighs several good ones, so she's told to make the same overshoot again.**
- Input: her red is five times as strong as the teacher's. She begins with 40, 16, 3, hasn't mixed the
  red in well, and measures [0.37, 0.58, 0.775], about what the teacher's red would give. She leaves
  that mixture. Three times, she then begins a new one with 40, 16, 0, measures
  [0.395, 0.662, 0.778], adds what she's told, and measures correctly: [0.236, 0.311, 0.74] after
  7 red, or [0.249, 0.332, 0.744] after 6.
- Right answer: by the third time, two good measurements of her red agree against one bad one, so its
  strength should be about 2.9, against 0.59 for white, and she should be told to add about 2 red.
  Without the bad swatch, or with a wild one such as [0.9, 0.02, 0.9], the coach gets there after one
  good measurement, and its 2 white and 2 red match. The spec says that it learns her strengths, and
  src/strengths.stet that "one bad swatch can't outvote several good ones".
- What it did: it told her to add 7, 6 and 6 red, predicted at 0.11, 0.29 and 0.17. They came to 9.78,
  8.53 and 8.53, each further off than she began. Before the third, her red's strength was 1.188,
  against 0.919 for white. Only the third good measurement put it right.
- The stronger the paint, the longer it lasts. With mixtures of 40, 16, 7, one swatch of the teacher's
  color outweighed two good ones for a red of three times the strength, four at five times, and six
  at eight times. At twice the strength, one good measurement was enough in the lesson above.

### For the owner to decide

1. **Needing a little more can leave her with about half as much.** She has 78 white, begins with
   44, 16, 28, and measures [0.2685, 0.3558, 0.7535]. Needing 12,400 mg, she's told to keep two
   spoonfuls, and would have all of it. Needing 12,600 mg, she's told to keep one, which leaves her
   6000 mg short. The plan that's only 200 mg short isn't shown. Rule 10 asks for this. With no full
   plan, should she be shown the match that leaves her least short?
2. **A measurement with a slipped decimal point gets costly advice, with no warning.** She begins with
   40, 16, 3, and types [0.372, 0.0585, 0.774] for [0.372, 0.585, 0.774]. These paints can make nothing
   like that color. She's told to keep a spoonful and add 91 white and 26 ochre, which wastes
   28,550 mg and is predicted to match, where 4 red would have done. Measuring again puts it right,
   but only if she notices before she mixes. Should she be asked to check a color that's so far from
   the model's?

### Also tried, with nothing wrong

All against the built server:
- Data written by three earlier builds (9372996, d9afbeb and 6bc9c22), each killed and then opened by
  this one. Recipes and kits were unchanged, and an old step was undone exactly, strengths included.
- A second server on the same data, which is refused, and data reached through a link.
- Each data file that held anything, cut short, emptied, removed or with a bit flipped. It refused to
  start or lost no step, except that a journal cut in half starts at the earlier state, with kit and
  recipe in agreement. The store then logs only the torn line.
- Each paint from 0.06 to 15 times the teacher's strength, measured correctly. Of 27 lessons, 26
  matched within two steps, and the other ran out of ochre. 500 lessons with a noisy meter all matched.
- 24 students measuring at once on the largest palette, with an amount. None was refused, and the
  longest wait was 0.42 s.
- Paint names with a NUL, a newline, a dot or a leading space. A paint named twice in a step, a
  misspelled field, and tolerances at and past their limits.
- Matching a withdrawn target. Joining under the name of a teacher who has left, which gives no
  teacher's rights, even after a restart. Paging five recipes among over 700 mixtures.
