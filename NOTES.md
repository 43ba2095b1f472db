# Notes

## Open questions
None.

## Rules that must always hold
1. A motor takes whole steps, and none once an alarm has stopped its pump. It's never ahead of its set
   volume, nor of where its own rate would have taken it with no `stop_s`.
2. No test fluid is lost, made or turned into another. Each is accounted for separately.
3. What leaves a syringe has that syringe's mix, however slow the pump and however the pumps are
   ordered, apart from rounding that doesn't build up from tick to tick.
4. Nothing passes a blockage, and nothing goes backward through a one-way valve.
5. No plunger slips forward against static friction above its running pump's limit without that pump
   alarming.
6. A blockage that never raises an alarm is a failure, and its combination ranks ahead of every late
   alarm. No combination is selected while a worse one is left out.
7. A surge is never more than what really passed the outlet, and one that's shown without a warning
   is the same in any longer run.
8. An arrival delay is always above zero.
9. No bench passes while a dose check's window that counts is out, and no such window is worse than
   the lowest and highest errors reported, apart from their rounding.
10. A dose check only watches. Adding one changes no other figure of the run, and no verdict but a
    pass.
11. Giving a pump a keep-open rate changes nothing that happens up to its `stop_s`.
12. No combination with an overridden choice is ever simulated.

## Other rules
These are the ones that neither SPEC.md nor README.md gives.

### The model
- It has no partial blockages, leaks or gravity, and no mixing along a line once fluid has entered it.
  A run starts at rest, at the air's pressure.
- Back pressure doesn't push a plunger back through the drive's slack.
- An alarm stops that pump alone, and it doesn't back off. An empty syringe stops it too, but isn't an
  alarm.
- Each fluid moves in whole picoliters, so a flow of under one in a tick waits until the pressure has
  risen. What rounding holds back at either end of a line is made up there in later ticks, so the
  pumps' order can still move a figure by some picoliters.
- A tick ends early where a pump is due to stop, change to its keep-open rate or run empty, a blockage
  begins or clears, or one of a surge's windows closes. None ends early at a `start_s`, nor at the
  `stop_s` of a pump whose rate is zero or that's due to run empty sooner.

### Blockages and alarms
- A blockage has to begin before the run ends. It clears at the earlier of its two times, and stays if
  it has neither.
- A blockage raises an alarm only if it's in place, it holds that pump back, and the pump's reading
  would be below its limit in that tick had the way from that place to the outlet stayed open since
  the place was blocked. That's with the same motor steps, and with every other line blocked as
  scripted. So for a blockage of the shared line, the pump's own line stays as scripted too. Any other
  alarm is a false alarm.
- A blockage of the shared line doesn't hold back a pump whose own line is blocked. Two blockages in
  the same place both raise the same alarm, and each one's delay runs from its own start.
- A blockage is missed even if no pump could have noticed it, because it was brief, the run ended or
  every pump behind it had stopped.

### Results and verdicts
- Only the run as scripted is judged, so a bench can pass though it would alarm falsely without its
  blockages. A `vary` choice of `{"blockages": null}` tries that.
- The whole run's error and the surge affect the ranking, and never the verdict. A bench can pass even
  if none of a pump's fluid arrives, unless a dose check limits that.
- A pump's set volume goes on growing after an alarm or an empty syringe, in its keep-open stretch too,
  so those count as error. So does fluid that's still in the shared line at the end.
- An arrival delay counts a pump's fluid that a neighbor washes out after that pump's start.
- A pump that's still going when the run ends exactly at its `stop_s` is "running", not "keep open".
- A dose check whose `from_s` is before its pump's `start_s` begins at that start, with no warning.
- A window's set volume isn't rounded. An error is rounded to a thousandth of a percent, with a half
  going to the even one. An excess is worked out from that, so a window can be out though its limit's
  excess is 0. Tables round it again, to a tenth.
- `run --json` has no `dose_checks` for a combination without any, even if others have some.

### Combinations and ranking
- Combinations are numbered from 1, and the last factor changes fastest. `rank` checks them all before
  it simulates any.
- An overridden choice is reported ahead of its combination's other mistakes, and only the first is
  named. A choice is overridden even if what it removes wasn't there, or a still later `null` removes
  what was given again.
- A `null` in a choice has to name a field, or a pump, blockage or dose check that the bench or some
  choice has. It does nothing in a combination that lacks it. But a `null` for a field of a pump,
  blockage or check that a combination lacks adds an incomplete one, which is refused.
- Ties in the ranking go to the alarm, the surge, the error and then the lower number. Of two limits
  with the same excess, a row shows the error of the earlier check, and under before over.
- A row's surge has no warning for a missed blockage that's still waiting for its alarm to clear it,
  though a longer run may add a larger one. The missed alarm is warning enough.

### The file
- A pump can't be named `shared` or `priming`. Unknown fields are refused, and so are numbers outside
  the ranges in src/bench.stet. Times go to the millisecond and up to 10,000,000 s, rates to
  0.001 mL/h, and volumes to the picoliter.
