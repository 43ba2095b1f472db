#!/usr/bin/env python3
"""Runs slow pumps at small ticks through the built program, $PROGRAM, in either order.

In each bench, a clamp pushes red's fluid back into blue's syringe. Blue's later dose is short by
the part of that syringe that's red. These runs have too many ticks for the tests in src/.
"""
import json
import os
import subprocess
from concurrent.futures import ThreadPoolExecutor


def rank_in_both_orders(bench):
    def rank(order):
        done = subprocess.run(
            [os.environ["PROGRAM"], "rank", "-"],
            input=json.dumps({**bench, "pumps": dict(order)}), capture_output=True, text=True,
        )
        return done.returncode, done.stdout

    pumps = list(bench["pumps"].items())
    with ThreadPoolExecutor() as pool:
        return list(pool.map(rank, [pumps, pumps[::-1]]))


def line(volume, compliance, resistance):
    return {"volume_ul": volume, "compliance_ul_per_mmhg": compliance, "resistance_mmhg_per_ml_h": resistance}


def syringe(volume, static, sliding):
    return {
        "volume_ml": volume, "compliance_ul_per_mmhg": 0.9,
        "static_friction_mmhg": static, "sliding_friction_mmhg": sliding,
    }


def small_syringe():
    def pump(rate, alarm, step):
        return {
            "rate_ml_h": rate, "alarm_mmhg": alarm, "drive": {"step_ul": step, "compliance_ul_per_mmhg": 0.5},
            "syringe": syringe(1, 0, 0), "line": line(1, 0.1, 1),
        }

    expected = """\
Of 2 combinations, 0 missed an alarm, 0 alarmed late, 0 alarmed falsely, 1 had a dose error and 1 passed.

number  verdict           limit  alarm delay s  surge uL  error %  arrival delay s  dose error %
2       FAIL: dose error  4%               123     124.8    258.2          216.117          -5.1
1       pass              6%               123     124.8    258.2          216.117          -5.1
"""
    for result in rank_in_both_orders({
        "duration_s": 1900, "tick_s": 0.001,
        "pumps": {"blue": pump(0.036, 500, 0.001), "red": {**pump(3.6, 42, 1), "start_s": 300}},
        "shared_line": line(1, 0.1, 1),
        "blockages": {"clamp": {"line": "shared", "at_s": 300, "alarm_within_s": 200, "clear_after_alarm_s": 60}},
        "dose_checks": {"late": {"pump": "blue", "window_s": 500, "from_s": 1400, "under_percent": 6}},
        "vary": {"limit": {"6%": {}, "4%": {"dose_checks": {"late": {"under_percent": 4}}}}},
    }):
        assert result == (1, expected), result


def twelve_hours():
    def pump(rate, alarm, sliding, volume):
        return {
            "rate_ml_h": rate, "alarm_mmhg": alarm,
            "drive": {"step_ul": 0.5, "slack_ul": 40, "compliance_ul_per_mmhg": 0.4},
            "syringe": syringe(50, 70, sliding), "line": line(volume, 0.1, 0.05),
        }

    for code, listing in rank_in_both_orders({
        "duration_s": 43_200,
        "pumps": {"blue": pump(0.1, 500, 70, 100), "red": pump(5, 400, 60, 900)},
        "shared_line": line(50, 0.05, 1.5),
        "blockages": {"clamp": {"line": "shared", "at_s": 600, "alarm_within_s": 3600, "clear_after_alarm_s": 60}},
        "dose_checks": {"late": {"pump": "blue", "window_s": 3600, "from_s": 36_000, "under_percent": 2}},
        "vary": {"tick": {str(tick): {"tick_s": tick} for tick in [0.1, 0.01, 0.001]}},
    }):
        dose_errors = [row.split()[-1] for row in listing.splitlines()[3:]]
        assert (code, dose_errors) == (0, ["-0.6"] * 3), listing


small_syringe()
twelve_hours()
