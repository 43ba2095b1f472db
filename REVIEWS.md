# Reviews

## 2027-01-09, at cfd0fee

### What was tried
- About 15,000 drawn benches, half of them with values at the ends of their ranges. Steps, set
  volumes, "at end" and dose checks were worked out again from `trace`. Each bench was also run for
  longer, and many without a keep-open rate or with their pumps in reverse order. None panicked or
  differed. One, with a surge window of 3 ms and a drop of 1 pL over 15 days, was stopped at 2 minutes.
- About 400 drawn sweeps by every `--by`, against an order worked out from `run`. All agreed.
- Cut, doubled and deeply nested files, duplicate keys, odd numbers and names, nulls in `vary`, bad
  options, a full disk, and the program piped into itself. Each was handled or refused plainly.
- 50 pumps, 1,000 blockages, 1,000 checks and 100,000 short combinations took at most 4 s each, and a
  run of 10,000,000 s took 19 s.
- Slow pumps at ticks from 0.1 s down to 0.001 s, in both orders. That found the one bug.

### Bug: at a small tick, a slow pump's dose and the verdict depend on the order of the pumps
Input, in which a blockage pushes red's fluid back into blue's syringe:

    {
      "duration_s": 43200, "tick_s": 0.001,
      "pumps": {
        "blue": {
          "rate_ml_h": 0.1, "alarm_mmhg": 500,
          "drive": { "step_ul": 0.5, "slack_ul": 40, "compliance_ul_per_mmhg": 0.4 },
          "syringe": { "volume_ml": 50, "compliance_ul_per_mmhg": 0.9, "static_friction_mmhg": 70, "sliding_friction_mmhg": 70 },
          "line": { "volume_ul": 100, "compliance_ul_per_mmhg": 0.1, "resistance_mmhg_per_ml_h": 0.05 }
        },
        "red": {
          "rate_ml_h": 5, "alarm_mmhg": 400,
          "drive": { "step_ul": 0.5, "slack_ul": 40, "compliance_ul_per_mmhg": 0.4 },
          "syringe": { "volume_ml": 50, "compliance_ul_per_mmhg": 0.9, "static_friction_mmhg": 70, "sliding_friction_mmhg": 60 },
          "line": { "volume_ul": 900, "compliance_ul_per_mmhg": 0.1, "resistance_mmhg_per_ml_h": 0.05 }
        }
      },
      "shared_line": { "volume_ul": 50, "compliance_ul_per_mmhg": 0.05, "resistance_mmhg_per_ml_h": 1.5 },
      "blockages": { "clamp": { "line": "shared", "at_s": 600, "alarm_within_s": 3600, "clear_after_alarm_s": 60 } },
      "dose_checks": { "d": { "pump": "blue", "window_s": 3600, "from_s": 36000, "under_percent": 2 } }
    }

**The right answer** is a pass, with a lowest error of about -0.6%, whichever pump is listed first.
NOTES.md says that a syringe is well stirred. Blue's holds over 48,000 uL, and `run` itself reports that
it never held more than 435.5 uL of other fluids, so they're under 1% of what leaves it. In the last two
hours, blue pumps exactly its set 200 uL, and red stands still.

**The program** says "FAIL: dose error" at -3.8%, and exits with 1. With red listed first and nothing
else changed, it says "pass" at -0.2%. Blue's pumped volume is the same in both, and neither warns.

| `tick_s` | Blue first: lowest % | delivered uL | Red first: lowest % | delivered uL |
|-|-|-|-|-|
| 0.1 | -0.616 | 1369.1 | -0.581 | 1369.5 |
| 0.01 | -0.766 | 1371.9 | -0.413 | 1375.5 |
| 0.001 | -3.795 | 1335.8 | -0.225 | 1372.6 |

It can pass a bad bench too. With red first and `under_percent` 0.4, it rightly fails at a tick of 0.1,
and passes at 0.001. A slower pump is worse: at 0.02 mL/h with blue first, the error is -1.9% at a tick
of 0.01, and -10.2% at 0.001. README.md tells users to settle a close call with a smaller tick, so this
is the answer that they'd trust most.

### Known gaps, for the owner to decide
Each follows README.md or NOTES.md, and most were chosen in a ticket. Each starts from
examples/two-pumps.json.

1. **No dose check can see a burst while a pump keeps its line open.** Give red `stop_s` 9000 and
   `keep_open_ml_h` 0.5, the clamp `alarm_within_s` 3700, and add a check on red with `window_s` 120,
   `from_s` 3600, `to_s` 14400 and `over_percent` 10. The surge at 10,813 s releases 850 uL of red, where
   a window's dose is 33 uL. The check says "within" at 4.0%, and the bench passes. Nothing shows that
   it ended at 9000 s and not at its `to_s`. Should the report say so, or such a `to_s` be refused?
2. **A larger drop can hide most of a surge, with no warning.** With a shared resistance of 100, the
   surge is 873.9 uL. Set `drop_ul` to 50, a real drop, to measure startup, and it's 98.4 uL. Should a
   surge have a threshold of its own?
3. **A close dose check can pass at the default tick.** The 2 min check of README.md with a limit of 5%
   passes at 0.1 (4.0%), fails at 0.02 (5.2%), and passes again at 0.001 (4.8%). So one rerun with a
   smaller tick doesn't settle it. Should README.md say that?
4. **A pump that would alarm with no blockage can pass.** Give red a rate of 5 and a line resistance of
   70, and clamp at 60 s. It passes, and without the clamp it alarms falsely at 992.6 s.
5. **A blockage can be on time by another's alarm.** A second one on the shared line at 10,011 s, with
   a limit of 1 s, is on time with a delay of 0.6 s.
6. **A bench that delivers nothing passes.** With no blockage and both rates at 0.001, both errors are
   -100%, and `run` exits with 0.

## 2027-01-09, at 45afff0

No new bug was found. The code is as it was at cfd0fee, so the bug above is still open. This review
looked at what that one didn't: the physics, which blockage an alarm counts for, and what `vary` builds.

### What was tried
- 5,000 drawn benches of 1 to 4 pumps, with friction, valves, late starts, stops and blockages, against
  a separate model written for the review (explicit steps of 2 ms or less, and 50 times less stirring).
  Alarm times, delays, volumes, backflow, peak pressures and surges were compared, to 10% plus 10 s, uL
  or mmHg. 132 benches differed at the default tick, and 27 still did at 0.002 s. Those 27 are close
  calls, or false alarms, which that model doesn't tell from true ones.
- 3,000 drawn benches, each also run 1,234.5 s later, with its blockages reversed or doubled, and with
  an idle pump added behind a valve. No result changed that shouldn't have. Where there was one
  blockage, the first alarm after it was also checked against a run without it.
- 1,068 combinations of up to 70 pumps and 70 blockages with odd names, against the same benches merged
  by another program. Every result was identical. `rank` prints the same on one core as on four.
- Files with a byte order mark and CRLF, in UTF-16 or Latin-1, and through a link or a pipe. Each was
  read or refused plainly. Three days of 8 pumps and 9 blockages took 1.5 s.

### Known gaps, for the owner to decide
These go on from the six above. Each starts from examples/two-pumps.json.

7. **A later factor can undo an earlier one, and the rows keep its labels.** Vary red's rate over 0.2
   and 5, and `rank` finds a missed alarm at 0.2. Add a later factor whose choice is a whole copy of
   red, as one might write for a pump model. Both rows then run at 1 mL/h and pass, still labeled with
   their own rates, and `rank` exits with 0. NOTES.md says that the later factor wins, but README.md
   doesn't. Should a choice that's wholly overridden be refused?
8. **The default tick can hide a false alarm, and nothing shows that it was close.** Remove blue and the
   clamp. Give red `alarm_mmhg` 85, `step_ul` 2, and compliances of 0.02 (drive), 0.03 (syringe) and
   0.02 (line). It passes at ticks of 0.1 and 0.01. At 0.001 it alarms falsely at 158.4 s, as it does
   in the separate model. At the default tick, `trace` shows no force above 76.4, and `run` shows no
   force at all. Should `run` report each pump's highest reading, so that a user knows to rerun it?
9. **The stirring in a line moves a dose by a few points, even at a small tick.** Remove the clamp, set
   `tick_s` to 0.002, and check blue with `window_s` 120, `from_s` 10800 and `over_percent` 16. It passes
   at 14.6%. The separate model gives 14.4% if it stirs 1% of a line as NOTES.md says, and 17.0% with
   50 or 250 times less. It goes the other way too: with a shared line of 2,000 uL, red's lowest is -4.9%,
   against -3.0%. README.md only says that fluid moves as a plug. Should it give this margin?
10. **Backflow can hide the slowest startup from `--by startup`.** Give blue `start_s` 12000 and a line of
    100 uL, and run for 21,600 s. The surge washes some of blue's fluid out before it starts, so its arrival
    delay is -1426.5 s, and the row shows red's 1335.7 s. It ranks as milder than the same bench with no
    clamp (2141.4 s), though its worst error is -57.6% against -22.3%. Should only fluid that arrives
    after a pump's start count?

### Two places where the words and the program differ
Neither is counted as a bug, since the program's answer is the more useful one.
- **A flow delay counts the net volume**, which README.md doesn't say. Remove the clamp, give the shared
  line `valve_mmhg` 80, and start blue at 3600 s. Its flow delay is 3258.6 s, which includes returning
  88 uL of backflow. By README.md's words it would be 7.3 s, when a drop has first left its line.
- **An alarm just after a pump's own line clears.** Remove blue. Block red at 3600 s with `clear_after_s`
  1668.5, and the shared line at 3601 s. Red's alarm at 5268.6 s is called false, and both are missed.
  By NOTES.md it counts for the shared line, since it wouldn't have sounded had red's whole way stayed
  open. But it sounds at the same time without that blockage, and the verdict is the same either way.
