# Notes

## Open questions about the spec
- **What is waste?** Here it's the paint that a correction costs: the new paint that goes in, plus
  the paint that's set aside. The spec gives no amount that a student has to end up with.
- **How is color measured, and how near is a match?** A color is a reflectance from 0 to 1 in each
  of the teacher's bands. The teacher gives each target a tolerance.
- **May one suggestion name several paints?** Here it may, since two paints together often help
  where either alone does harm.
- **May the teacher see a student's work?** Here she may not, and anyone may sign up as a student.

## Rules that must always hold
1. I'm only told to add whole dabs of paint that I have.
2. Whatever I'm told to add is predicted to bring my color closer than I last measured it.
3. My recipe accounts exactly for every addition and every portion set aside.
4. Only a measurement of my mixture as it is now can confirm a match.
5. I'm told to restart from a spoonful when that wastes less, and never when the plan for carrying
   on would match with no more waste.
6. What I've recorded is never lost or counted twice, and a saved recipe never changes.
7. Nobody else sees or changes my paints and mixtures, and only a teacher sets palettes and targets.
