#!/usr/bin/env python3
"""Runs slow pumps at small ticks through the built program, $PROGRAM, in either order.

In each bench, a clamp pushes red's fluid back into blue's syringe. Blue's later dose is short by
the part of that syringe that's red. These runs have too many ticks for the tests in src/.
"""
from concurrent.futures import ThreadPoolExecutor

from benches import call, drive, line, pump, syringe


def rank_in_both_orders(bench):
    def rank(order):
        return call("rank", {**bench, "pumps": dict(order)})

    pumps = list(bench["pumps"].items())
    with ThreadPoolExecutor() as pool:
        return list(pool.map(rank, [pumps, pumps[::-1]]))


def small_syringe():
    parts = {"syringe": syringe(1, 0.9), "line": line(1, 0.1, 1)}
    blue = pump(0.036, alarm_mmhg=500, drive=drive(0.001, 0.5), **parts)
    red = pump(3.6, alarm_mmhg=42, drive=drive(1, 0.5), start_s=300, **parts)
    expected = """\
Of 2 combinations, 0 missed an alarm, 0 alarmed late, 0 alarmed falsely, 1 had a dose error and 1 passed.

number  verdict           limit  alarm delay s  surge uL  error %  arrival delay s  dose error %
2       FAIL: dose error  4%               123     124.8    258.2          216.117          -5.1
1       pass              6%               123     124.8    258.2          216.117          -5.1
"""
    for result in rank_in_both_orders({
        "duration_s": 1900, "tick_s": 0.001,
        "pumps": {"blue": blue, "red": red},
        "shared_line": line(1, 0.1, 1),
        "blockages": {"clamp": {"line": "shared", "at_s": 300, "alarm_within_s": 200, "clear_after_alarm_s": 60}},
        "dose_checks": {"late": {"pump": "blue", "window_s": 500, "from_s": 1400, "under_percent": 6}},
        "vary": {"limit": {"6%": {}, "4%": {"dose_checks": {"late": {"under_percent": 4}}}}},
    }):
        assert result == (1, expected), result


def twelve_hours():
    loose = drive(0.5, 0.4, slack=40)
    blue = pump(0.1, alarm_mmhg=500, drive=loose, syringe=syringe(50, 0.9, 70, 70), line=line(100, 0.1, 0.05))
    red = pump(5, alarm_mmhg=400, drive=loose, syringe=syringe(50, 0.9, 70, 60), line=line(900, 0.1, 0.05))
    for code, listing in rank_in_both_orders({
        "duration_s": 43_200,
        "pumps": {"blue": blue, "red": red},
        "shared_line": line(50, 0.05, 1.5),
        "blockages": {"clamp": {"line": "shared", "at_s": 600, "alarm_within_s": 3600, "clear_after_alarm_s": 60}},
        "dose_checks": {"late": {"pump": "blue", "window_s": 3600, "from_s": 36_000, "under_percent": 2}},
        "vary": {"tick": {str(tick): {"tick_s": tick} for tick in [0.1, 0.01, 0.001]}},
    }):
        dose_errors = [row.split()[-1] for row in listing.splitlines()[3:]]
        assert (code, dose_errors) == (0, ["-0.6"] * 3), listing


small_syringe()
twelve_hours()
