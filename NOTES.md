# Notes

## Open questions about the spec
- If she takes a step back and records another without measuring in between, can that one be idle?
  The ticket says that it needs both measurements, and that a step that's taken back doesn't count.
  For now it can: the measurement from before the undone step counts, as it does toward her
  strengths. Otherwise correcting a slip in typing would hold up her warning by two steps.

## Rules that must always hold
1. I'm only told to add whole dabs of paint that I have.
2. Every plan that I'm shown is predicted to bring my color closer than I last measured it, and
   either to match or to make the least gain. That's 0.5, or half the tolerance if that's smaller.
3. My recipe accounts exactly for every addition and every portion set aside, a clean start's too,
   and its dabs are the ones that left my kit.
4. Only a measurement of my mixture as it is now can confirm a match.
5. I'm shown a restart and a way to carry on whenever the coach has found one of each that's worth
   its paint, and each would match if any of its kind that was found would. Of those two, I'm told
   to restart when that would match and wastes less, and never when carrying on would match with no
   more waste.
6. I'm never told to carry on to a match when the coach has found a restart that wastes less and
   comes at least as close, nor the reverse. Nor am I shown a match when it has found one of the same
   kind that wastes less and comes at least as close.
7. I'm never told that I'm stuck when the coach has found a plan that would match, or one that makes
   the least gain and is worth its waste.
8. What I've recorded is never counted twice, or lost unless I take it back, and a saved recipe never
   changes.
9. Nobody else sees or changes my paints and mixtures, and only a teacher sets palettes and targets.
10. If the coach has found a full plan, one that would match and leave me the amount that I need,
    every plan that I'm shown is full. Rules 5 and 6 then apply among the full plans. If it hasn't, I
    get the advice that I'd get with no amount.
11. Whenever a plan or a match leaves me short, I'm told exactly how short.
12. Once my recipe has two clean starts, advised or not, I'm shown no other.
13. Once I've taken a step back, my recipe is exactly as it was before that step, to the microgram.
14. A step that I've taken back costs me no paint, and teaches the coach nothing about my paints.
15. Deleting a mixture never makes the coach forget a measurement of another.
16. If adding up to four of my dabs to my mixture, or to a spoonful of it, would match, my advice is a
    match. That plan doesn't beat it, unless only the advice is full.
17. When two steps in a row should have matched and changed too little, I'm warned before I'm told to
    use more paint.

## Other rules
- Waste is the paint that a correction costs: the new paint that goes in, plus the paint that's set
  aside. Paint beyond the amount that she needs counts like any other.
- A mixture's amount is fixed when it begins. A `need_mg` of null is refused, like any other value
  that isn't a whole number from 1 to 1,000,000.
- Only a full plan restarts from several spoonfuls, or from none. Any other restart keeps one.
- One suggestion may name several paints.
- A teacher can't see a student's work.
- A mixture begins with the student's own first dabs. Advice needs a measurement since the last step,
  even if that step only set paint aside.
- She may record any step that her kit allows, whether or not it was suggested.
- She may take back her last step, and then the one before, but not her first dabs. A step that's
  taken back doesn't count toward the 200 steps or the two clean starts.
- An undo leaves the mixture with no measurement. One that she took before that step still counts
  toward her strengths and the warning, until she replaces it by measuring again or takes back its
  step too.
- Measuring again before the next step replaces the last measurement. A match is final.
- Among plans that would match, one at the center of the tolerance is worth up to twice the waste of
  one at its edge. If carrying on and restarting waste the same, she carries on.
- If the plan that those rules pick is beaten by one of the other kind, the winner is advised, and
  the beaten plan is shown as the alternative.
- Before it advises a match, the coach looks again for plans of the other kind that waste a little
  less, or for full plans that beat it. Such a plan displaces one that would match only by beating
  it.
- A plan that wouldn't match is worth its paint only if it makes the least gain, and its gain is also
  worth its waste: one that wastes the mixture's own weight has to get 16% closer. With no plan to
  show, she's told that she's stuck.
- A strength scales both absorption and scattering, from 1/20 to 20 times the teacher's paint. Only
  the ratios between her paints mean anything.
- Strengths are learned for each student and palette, from her latest 60 measurements of two or more
  paints. Each paint keeps its latest three, however old.
- Strengths are worked out at a measurement, an undo or a deletion, and stay as they are in between.
- When an undo or a deletion forgets measurements, the 60 are picked as if she had never taken them,
  so those that they had pushed out count again. The last 200 that were pushed out are kept for that.
- Putting a kit replaces its tubes and spoonful, and keeps its strengths.
- Deleting a mixture deletes its recipe and forgets its measurements. Its paint isn't returned.
- A palette can't be changed or removed, so a teacher publishes a new one. A mixture keeps its target
  if that's withdrawn.
- A palette has up to 16 paints and 40 bands, and a tolerance is from 0.1 to 20. A tube has up to
  10,000 dabs of 1 mg to 10 g, and a spoonful is 1 mg to 100 g. A mixture has up to 200 steps, and a
  student up to 1,000 mixtures.
