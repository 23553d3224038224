# Notes

There are no open questions about the spec. README.md defines the terms that are used here.

## Rules that must always hold
1. Every plan that I'm shown adds whole dabs of paint that I have. It's predicted to bring my color
   closer than I last measured it, and either to match or to make the least gain.
2. The coach does justice to every plan that it has found.
   - If one is worthwhile, I'm shown one of its kind, so I'm not told that I'm stuck. If one would
     match, so would the one of its kind that I'm shown.
   - Of the two that I'm shown, I'm told to restart when that would match and wastes less, and never
     when carrying on would match with no more waste.
   - None of them beats advice that would match, or an alternative of its own kind that would match.
3. If the coach has found a full plan, every plan that I'm shown is full, and rule 2 applies among
   the full plans. If it hasn't, I get the advice that I'd get with no amount.
4. If adding up to four of my dabs to my mixture, or to a spoonful of it, would match, my advice is a
   match. That plan doesn't beat it, unless only the advice is full.
5. Whenever a plan or a match leaves me short, I'm told exactly how short.
6. Once my recipe has two clean starts, advised or not, I'm shown no other.
7. When two steps in a row should have matched and changed too little, I'm warned before I'm told to
   use more paint.
8. My recipe accounts exactly for every addition and every portion set aside, and its dabs are the
   ones that left my kit. What I've recorded is never counted twice, or lost unless I take it back.
9. Only a measurement of my mixture as it is now can confirm a match, and a saved recipe never
   changes.
10. A step that I've taken back leaves my recipe exactly as it was before, to the microgram. It costs
    me no paint, and teaches the coach nothing about my paints.
11. Deleting a mixture never makes the coach forget a measurement of another.
12. Nobody else sees or changes my paints and mixtures, not even a teacher. Only a teacher sets
    palettes and targets.

## Other rules

Steps and measurements:
- Advice needs a measurement since the last step, even if that step only set paint aside.
- A step that's taken back doesn't count toward the 200 steps or the two clean starts.
- An undo leaves the mixture with no measurement. One from before the undone step still counts toward
  her strengths and the warning, until she measures again or takes back its step too. So a step that's
  recorded straight after an undo can be idle.
- A `need_mg` of null is refused, like any other value that isn't a whole number in its range.

Choosing a plan:
- Among plans that would match, one at the center of the tolerance is worth up to twice the waste of
  one at its edge.
- A plan that wouldn't match, and wastes the mixture's own weight, has to get 16% closer to be
  worthwhile.
- If the plan that would be advised is beaten by one of the other kind, the winner is advised, and the
  beaten plan is shown as the alternative.
- Before it advises a match, the coach takes a second look for plans of the other kind that waste a
  little less, or for full plans that beat it. Such a plan displaces one that would match only by
  beating it.

Strengths:
- A strength scales both absorption and scattering, from 1/20 to 20 times the teacher's paint. Only
  the ratios between her paints mean anything.
- Strengths are learned for each student and palette, at a measurement, an undo or a deletion. They
  come from her latest 60 measurements of two or more paints, but each paint keeps its latest three,
  however old.
- When an undo or a deletion forgets measurements, the 60 are picked as if she had never taken them,
  so those that they had pushed out count again. The last 200 that were pushed out are kept for that.
