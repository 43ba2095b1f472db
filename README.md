# pumpbench

pumpbench helps a verification group choose which syringe pump setups to test on a physical bench. At
a low rate, a pump can spend many minutes stretching its tubing before anything reaches the outlet. A
blockage can take an hour to raise an alarm, and then release all that was stored in one surge.

You describe the pumps, their tubing and some scripted blockages in a JSON file, with the settings that
you want to vary. pumpbench simulates every combination, and lists the worst. It predicts startup
delays, delivery errors, each fluid's dose over time, alarm times, backflow into neighboring pumps and
the surge when a blockage clears.

It's proved that motors take whole steps and none after an alarm, that no fluid is lost, and that a
missed alarm ranks ahead of every late one. The pressures and flows are only tested, and nothing has
been compared with a physical bench. Before you rely on a figure, read
[How far to trust a result](#how-far-to-trust-a-result). The last section lists
[what's proved and what's only tested](#whats-proved-and-whats-only-tested).

## An example

This is [examples/one-pump.json](examples/one-pump.json). A pump named red runs for a little over two
hours. After one hour the line to the outlet is clamped, and the pump has 30 minutes to alarm. The
`vary` part tries two rates with two kinds of tubing, which makes four combinations.

```json
{
  "duration_s": 7500,
  "pumps": {
    "red": {
      "rate_ml_h": 1,
      "alarm_mmhg": 400,
      "drive": { "step_ul": 0.5, "slack_ul": 40, "compliance_ul_per_mmhg": 0.4 },
      "syringe": {
        "volume_ml": 50, "compliance_ul_per_mmhg": 0.9,
        "static_friction_mmhg": 70, "sliding_friction_mmhg": 60
      },
      "line": { "volume_ul": 900, "compliance_ul_per_mmhg": 0.1, "resistance_mmhg_per_ml_h": 0.05 }
    }
  },
  "shared_line": { "volume_ul": 300, "compliance_ul_per_mmhg": 0.05, "resistance_mmhg_per_ml_h": 1.5 },
  "blockages": {
    "clamp": { "line": "shared", "at_s": 3600, "alarm_within_s": 1800, "clear_after_alarm_s": 60 }
  },
  "vary": {
    "rate": {
      "0.5 mL/h": { "pumps": { "red": { "rate_ml_h": 0.5 } } },
      "2 mL/h": { "pumps": { "red": { "rate_ml_h": 2 } } }
    },
    "tubing": {
      "stiff": {},
      "soft": { "pumps": { "red": { "line": { "compliance_ul_per_mmhg": 0.8 } } } }
    }
  }
}
```

Run `stet build` at the top of the project, which writes the program to tmp/main. Then ask for the
three worst combinations:

```console
$ tmp/main rank examples/one-pump.json --top 3
Of 4 combinations, 1 missed an alarm, 1 alarmed late, 0 alarmed falsely and 2 passed.

number  verdict             rate      tubing  alarm delay s  surge uL  error %  arrival delay s
2       FAIL: missed alarm  0.5 mL/h  soft            never         -    -87.3           2660.8
1       FAIL: late alarm    0.5 mL/h  stiff            3456     480.2    -41.2           2654.8
4       pass                2 mL/h    soft             1269     712.3    -43.9              673
```

The slow rate with soft tubing is the one to test first, since it hadn't alarmed when the run ended.
With stiff tubing it alarmed after 3456 s, where 1800 s were allowed. To look into a combination, run
it by its number:

```console
$ tmp/main run examples/one-pump.json --combination 1
Results of combination 1 (rate: 0.5 mL/h, tubing: stiff)

First drop at the outlet: 495.3 s

pump  flow delay s  arrival delay s  backflow uL  foreign uL  peak mmHg
red            495           2654.8          0.0         0.0      331.3

pump  at end  alarm s  steps  set uL  pumped uL  delivered uL  error %
red   alarm      7056   1960  1041.7      912.4         612.4    -41.2

blockage  line    alarm  from  at s  alarm delay s  limit s  cleared s
clamp     shared  LATE   red   3600           3456     1800       7116

Surge after clamp: 480.2 uL (released: red 480.2, priming 0.0).

fluid    loaded uL  in pumps uL  in shared line uL  delivered uL
red        50900.0      49987.6              300.0         612.4
priming      300.0          0.0                0.0         300.0

FAIL: late alarm
```

## The commands

| Command | What it does |
|-|-|
| `rank FILE` | It simulates every combination, and lists the worst ten, or as many as `--top` says. Within a verdict, they're ordered `--by` `alarm`, `surge`, `delivery`, `startup` or `dose`. |
| `run FILE` | It reports on one bench. If the file has several combinations, choose one with `--combination`. |
| `trace FILE` | It prints one bench's pressures and volumes as CSV, with a row every 10 s, or as often as `--every` says. It takes `--combination` too. |

`run` and `rank` exit with 1 if any bench fails. Every command exits with 2 for bad input, and 3 if
its output was lost. A file named `-` is standard input. With `--json`, `run` and `rank` print JSON,
which has exact volumes, and leaves out a result that never happened.

## The bench

    motor > drive > plunger > syringe > line > valve? > blockage? --+
                                                                    +-- shared line > valve? > blockage? > outlet
    motor > drive > plunger > syringe > line > valve? > blockage? --+

Each pump is primed with its own marked fluid, which has the pump's name. The shared line starts full
of `priming` fluid. A plunger sticks until the force on it passes static friction, and then slips
until it's down to sliding friction. Fluid moves along a line as a plug. Forces are given as the
pressure that would push the plunger as hard.

In each tick, a running pump reads the greater of two forces. One is the force at the tick's end. The
other is the force that the tick's steps put on the plunger before anything moves, but no more than
its static friction plus its syringe's pressure as the tick begins. If the plunger slips forward, the
reading is at least its static friction, even if a neighbor's surge shook it loose. If the reading
reaches `alarm_mmhg`, the pump alarms at the tick's end. `trace` prints the force at the tick's end,
so it may never show the force that raised an alarm.

A bench is a JSON file like [examples/two-pumps.json](examples/two-pumps.json), whose numbers are only
illustrative. A field in brackets is optional, with its default if it has one.

| Part | Fields |
|-|-|
| The file | `duration_s`, `pumps` by name, `shared_line`, [`blockages` by name], [`dose_checks` by name], [`vary`], [`tick_s` 0.1], [`drop_ul` 1], [`surge_window_s` 60] |
| A pump | `rate_ml_h`, `alarm_mmhg` (the force that stops it), `drive`, `syringe`, `line`, [`start_s` 0], [`stop_s`], [`keep_open_ml_h` 0] |
| A drive | `step_ul`, `compliance_ul_per_mmhg`, [`slack_ul` 0, the play that the first steps take up] |
| A syringe | `volume_ml`, `compliance_ul_per_mmhg`, `static_friction_mmhg`, `sliding_friction_mmhg` |
| A line | `volume_ul`, `compliance_ul_per_mmhg`, `resistance_mmhg_per_ml_h`, [`valve_mmhg`, which fits a one-way valve that opens at that pressure] |
| A blockage | `line` (a pump's name, or `shared`), `at_s`, `alarm_within_s`, [`clear_after_s`], [`clear_after_alarm_s`] |
| A dose check | `pump`, `window_s`, [`from_s` 0], [`to_s` the earlier of its pump's `stop_s` and the run's end], and `under_percent` (0 to 100), `over_percent` (0 to 1,000,000) or both |

`vary` lists factors, each with named choices, as in [examples/sweep.json](examples/sweep.json). A
choice holds just the fields that it changes, and `null` removes one. Every choice is combined with
those of every other factor.

A choice is overridden in a combination if it sets or removes at least one field, and later choices
give a value to every one of them, even the same value. A removed part, such as a pump, counts as one
field, which any value inside it brings back. A later `null` overrides nothing, and a `null` for all of
`pumps`, `blockages` or `dose_checks` is never overridden. Such a combination is invalid, so `rank`
refuses the file, though `run` and `trace` still take its valid combinations. Put a factor that gives
a whole pump before those that vary its fields.

Where only some of a choice's fields are given again, the later factor wins. **An empty or partly
replaced choice keeps its label, with no warning.**

## The results

| Result | Meaning |
|-|-|
| first drop | When `drop_ul` of anything had passed the outlet |
| flow delay | From a pump's start until a net `drop_ul` had left its line, so any backflow has to be made up first |
| arrival delay | From a pump's start until `drop_ul` of its own fluid had passed the outlet, in ticks that end after its `start_s` |
| error | A pump's own fluid past the outlet, against the volume that it was set to deliver |
| backflow | The furthest that the fluid in a pump's line was pushed back |
| foreign | The most of other fluids that a pump's line and syringe held |
| surge | The most by which what passed the outlet since a clearing exceeded the pumps' shares, at any tick's end, or zero |
| released | Each fluid that passed the outlet from the clearing to the first moment of that peak |

Backflow can wash out some of a pump's fluid before it starts. That counts toward its delivered volume
and its errors, but not toward its arrival. If too little follows, it never arrived.

A pump's share is the lesser of its motor's travel since the clearing, slack aside, and the net volume
that has left its line since then. It's never below zero.

A surge is watched in windows of `surge_window_s`, back to back from the clearing. If a window adds
more than `drop_ul` to it, another follows. Otherwise it's over as that window closes. So a surge that
gains no more than a drop in a window is followed no further, and has no warning.

Missed alarms rank first, then late alarms, false alarms, dose errors and passes. Within each of
those, more missed blockages come first, and then `--by` decides. By default that's how overdue the
alarm was.

If a run ends before a surge is over, `run` says so, `rank` shows "at least" or "not measured", and
`--by surge` puts it ahead of the complete ones. Lengthen `duration_s` to see its true size.

## Keeping the line open

A pump with `keep_open_ml_h` creeps on after its `stop_s`, and goes on washing fluid out of the shared
line. Until the run ends or its syringe is empty, its motor runs at the lesser of that rate and
`rate_ml_h`, so a pump whose rate is zero stays still. In all else it's a running pump: it reads its
force, and an alarm stops it. A keep-open rate above 0 is refused if the pump has no `stop_s`.

The set volume is the pump's rate from `start_s` to `stop_s`, plus that lesser rate from then on, added
exactly and then rounded down to a picoliter. The whole run's error is against that total. The steps
follow it too, so a part of a step that's left at `stop_s` counts toward the next. Dose checks only
count windows that end by `stop_s`.

Take the blockage out of examples/two-pumps.json, and give red `"stop_s": 7200, "keep_open_ml_h": 0.1`.
Red is then still going when the run ends, which JSON calls `keep_open`:

    pump  at end     alarm s  steps  set uL  pumped uL  delivered uL  error %
    red   keep open        -   4400  2200.0     2132.3        2033.4     -7.6
    blue  running          -   1600   800.0      732.9         531.8    -33.5

## Dose checks

One error for a whole run can hide a burst or a gap. A dose check limits the error in every window of
`window_s`, which has to be a multiple of `tick_s`. A window begins at every multiple of `tick_s`. It
counts if it lies wholly within `from_s` to `to_s`, and within the pump's `start_s` to any `stop_s`.
A check is refused if no window counts, its pump's rate is zero, or `to_s` is after the run's end or
its pump's `stop_s`, with or without a keep-open rate. **With no `to_s`, a check ends at the earlier of
`stop_s` and the run's end, so no check sees a later burst.**

A window's error compares the pump's own fluid that passed the outlet in it with its rate times
`window_s`, even after an alarm or an empty syringe. It's out if, before rounding, it's below minus
`under_percent` or above `over_percent`. Exactly at a limit is within it. A window that's out fails a
bench that would otherwise pass, as a dose error.

Checks with longer and longer windows make a trumpet curve. Add these to examples/two-pumps.json for
red's second hour, and plot the lowest and highest errors against the window:

    "dose_checks": {
      "2 min":  { "pump": "red", "window_s": 120,  "from_s": 3600, "to_s": 7200, "under_percent": 8, "over_percent": 8 },
      "5 min":  { "pump": "red", "window_s": 300,  "from_s": 3600, "to_s": 7200, "under_percent": 5, "over_percent": 5 },
      "11 min": { "pump": "red", "window_s": 660,  "from_s": 3600, "to_s": 7200, "under_percent": 4, "over_percent": 4 },
      "19 min": { "pump": "red", "window_s": 1140, "from_s": 3600, "to_s": 7200, "under_percent": 3, "over_percent": 3 },
      "31 min": { "pump": "red", "window_s": 1860, "from_s": 3600, "to_s": 7200, "under_percent": 2, "over_percent": 2 }
    }

`run` then also prints:

    check   pump  dose    window s  lowest %    at s  highest %    at s  under limit %  over limit %  settled s
    2 min   red   within       120      -4.3  5135.9        4.0  6415.3              8             8       3600
    5 min   red   within       300      -1.5  6809.3        1.3  5344.1              5             5       3600
    11 min  red   within       660      -0.7  6535.7        0.7  6149.4              4             4       3600
    19 min  red   within      1140      -0.4  5140.6        0.3  5623.3              3             3       3600
    31 min  red   within      1860      -0.2  5136.5        0.3  4674.5              2             2       3600

The dose is within, UNDER, OVER or BOTH. Each error has the start of the earliest window with exactly
that error. A check settled at the start of the first window after the last one that's out, or of its
first window if none is. If the last is out, it never settled.

A limit's excess is how many percentage points the lowest or highest error lies beyond it, and is
negative inside it. If any combination has a check, `rank` counts the dose errors, and each row shows
its error with the greatest excess. `--by dose` orders by that excess, with unchecked combinations last.

A long window takes about as long to run as a short one. Each check holds up to about 24 bytes for
every tick of its window.

## How far to trust a result

The model has never been compared with a physical bench, so use it to choose what to test, and not in
place of a test. Its own settings can also move a result in the ways below, with no warning. The figures
come from examples/two-pumps.json, with the changes that are named.

**One rerun at a smaller tick may not settle a close dose check.** A long tick smooths the dose, but the
figure doesn't move steadily as `tick_s` shrinks. The 2 min check above peaks at 4.0, 5.2 and 4.8% at
ticks of 0.1, 0.02 and 0.001 s, so a limit of 5% passes, fails and then passes again. Try a close call
at several ticks. The tick also moves each slip of a plunger a little, which can decide whether an alarm
comes just before a blockage clears.

**The default tick can hide a brief peak of force on a stiff syringe, and so a false alarm.** Remove
blue and the clamp. Give red an `alarm_mmhg` of 85, a `step_ul` of 2, and compliances of 0.02 for its
drive, 0.03 for its syringe and 0.02 for its line. It passes at ticks of 0.1 and 0.01 s, but alarms
falsely at 0.001 s. At the default tick, neither `run` nor `trace` shows that the pass was close.

**The stirring in a line can move a short window's dose by 2 to 3 points, even at a small tick.** Fluid
that enters a line is stirred with at most 1% of its contents, and no setting changes that. With no clamp
and a tick of 0.002 s, blue's highest error in 2 min windows from 10,800 s is 14.6%. A separate model
with far less stirring gave 17.0%. The difference can go either way, so treat a short window that's this
near its limit as undecided.

**A larger `drop_ul` ends a surge sooner.** A surge is over once a window adds no more than a drop, so a
slow one can be mostly lost. With a resistance of 100 in the shared line, the surge is 873.9 uL, and a
drop of 50 uL turns that into 98.4. A longer `surge_window_s` brings it back: at 1200 s, it's 882.2 uL.
A very narrow outlet may need a longer window or a smaller drop than the defaults.

## What's proved, and what's only tested

Proved of every run that finishes:
- A motor takes exactly the whole steps that its set volume and its syringe allow until its alarm, and
  none after it. It's never ahead of its set volume, or of its own rate with no `stop_s`.
- A pump only alarms after its start, and no later than it runs empty, or than its `stop_s` if it has no
  keep-open rate.
- Up to `stop_s`, a pump is set to deliver the same volume, in the same steps and for as long, with or
  without a keep-open rate. If it's set to go on from `stop_s`, a tick ends there.
- If a running pump's plunger slips forward in a tick, and its static friction is above the pump's
  limit, the pump alarms at the end of that tick.
- For each fluid, what's in the pumps, in the shared line and past the outlet adds up to what the
  bench loads, to the picoliter, after every tick and in the results.
- Each time that fluid is drawn from a syringe, every fluid in it gives its exact share, rounded up or
  down to a picoliter. That this rounding doesn't build up is only tested.
- No fluid passes a blockage in any tick in which the bench has it in place, and none comes back
  through a pump's valve or in at the outlet.
- An arrival delay is above zero. That it's the right length is only tested.
- Every blockage is reported as missed, late or on time. If it isn't missed, a pump that feeds its line
  really alarmed at the reported delay, which is within any `clear_after_s`. It's late exactly when that
  delay is over `alarm_within_s`. That it gets the first alarm that it caused, and no other, is only
  tested.
- A surge is never negative, and never more than all that passed the outlet from the start of its
  measurement to the run's end. Nothing changes it once its last window has closed. That it's the right
  size, and has a warning if it was cut short, is only tested.
- A dose check is under, over or both exactly when a window that counts is out that way, before
  rounding. Its lowest and highest errors, to a thousandth, are the true ones among those windows, and
  each is that of the window at the reported time. Which of several equal windows is reported, and when
  a check settled, is only tested.
- A bench's verdict is the worst of its reported missed, late and false alarms and dose errors, and it
  only passes if it has none. `run` exits with 0 for a pass, or else with 1.

Proved of every command:
- If it accepts a dose check with a `to_s`, the pump's `stop_s` keeps no window up to that time from
  counting.
- It only simulates a combination that was checked for overridden choices, and had none. Which choices
  count as overridden is only tested, on generated sweeps (src/plan.tests).

Proved of every ranking:
- It's refused if any combination is invalid. Otherwise each is counted under its verdict, and `rank`
  exits with 0 if all passed, or else with 1.
- The list has the `--top` worst combinations, in order and once each. The verdict comes first, then the
  number of missed blockages, and only then the `--by` measure. So a missed alarm is never left out to
  make room for another verdict, but the largest surge may be, even with `--by surge`. Where a
  combination goes if it has no result for that measure is only tested.
- A row has the results of the combination with its number: its most overdue alarm, its largest surge
  and its dose error with the greatest excess. Its error and arrival delay are the worst among the pumps
  that were set to deliver anything. Which of two equal results it shows is only tested.

These rules take the simulated flows and forces as given. So a dose is proved to be judged rightly, but
not to be what a real bench would deliver. The proofs don't cover the rest of reading the file, or
printing the results, and don't show that a run finishes.

Only tested:
- The pressures, flows and friction, which fluid arrives when, what a pump reads, and that it alarms
  at its limit in every other case. They're compared with cases worked by hand, and with a separate
  plain model on generated benches (src/model.tests). That model takes the ticks of alarms and of a
  sticking plunger's jumps from the program, and checks each against its own forces.
- That a slow flow keeps its mix, whatever the pumps' order. Generated flows of a few picoliters a tick
  are followed out of a syringe, through the junction and to the outlet (src/plumbing.tests), and two
  slow benches are run in both orders (test/slow_pumps.py).
- Which alarms count for a blockage and which are false, and measuring the delays, errors, backflow
  and surge. On generated benches, each has to equal what a plain log of the run gives
  (src/logbook.tests). Alarms are also checked by running a bench with and without a blockage. Surges
  are checked by running it for longer, by adding a pump that delivers nothing, and against a known
  stored volume (src/surges.tests).
- That adding a dose check changes no other figure of the run. Generated benches are run with and
  without one (src/doses.tests). Each check's whole result also has to equal the plain log's.
- That a keep-open rate changes nothing else up to its `stop_s`. Generated benches are run tick by tick
  with and without one (src/keep_open.tests). What a pump shows under "at end" has to equal the plain
  log's.
- Reading the file and the options, forming and numbering the combinations, which results break a tie
  in the ranking, and printing.

That a place is never drained of more than it holds is checked at run time.
