# Notes

## Open questions
- SPEC.md gives no equations. The model's choices haven't been compared with a physical bench.
- Does a blockage count as missed if no pump could have noticed it, because it was brief or every
  pump behind it had stopped? SPEC.md makes no exception, so it does.
- Does a pump sense the force on its plunger or the pressure in its line? Here it's the force, so
  friction brings an alarm sooner.

## Rules that must always hold
1. A motor takes whole steps, and never runs ahead of its set rate.
2. Once an alarm stops a pump, its motor takes no further step.
3. No test fluid is lost, made or turned into another. Each is accounted for separately.
4. Nothing passes a blockage, and nothing goes backward through a one-way valve.
5. A blockage that never raises an alarm is a failure.
6. A combination with such a blockage ranks ahead of every late alarm, and no combination is
   selected while a worse one is left out.
