#!/usr/bin/env python3
"""Runs large and extreme benches through the built program, $PROGRAM."""
import csv
import json
import math
import random
from decimal import Decimal
from fractions import Fraction

from benches import call, drive, line, pump, syringe


def call_for_json(command, bench):
    _, output = call(command, bench, "--json")
    return json.loads(output, parse_float=Decimal)


def run(bench):
    outcome = call_for_json("run", bench)
    for fluid in outcome["fluids"]:
        found = fluid["in_pumps_ul"] + fluid["in_shared_line_ul"] + fluid["delivered_ul"]
        assert found == fluid["loaded_ul"], (fluid, bench)

    # The outlet can't get ahead of the motors, apart from a picoliter's rounding at each pump.
    delivered = sum(fluid["delivered_ul"] for fluid in outcome["fluids"])
    ordered = sum(pump["set_ul"] + Decimal("0.000001") for pump in outcome["pumps"])
    assert delivered <= ordered, bench

    for blockage in outcome["blockages"]:
        if surge := blockage.get("surge"):
            assert 0 <= surge["volume_ul"] <= sum(surge["released_ul"].values()) <= delivered, bench
    return outcome


def longest_run():
    pumps = {"slow": pump(0.1, syringe=syringe(1000)), "emptied": pump(100, syringe=syringe(1000))}
    slow, emptied = run({"duration_s": 10_000_000, "tick_s": 5, "pumps": pumps, "shared_line": line()})["pumps"]
    assert slow["steps"] == 27_777_777 and emptied["ending"] == "empty"


def longest_keep_open():
    def kept(rate, stop, keep_open):
        return pump(rate, syringe=syringe(1000), alarm_mmhg=100_000, stop_s=stop, keep_open_ml_h=keep_open)

    pumps = {"slow": kept(100, 3600, 0.001), "emptied": kept(10_000, 0.001, 10_000)}
    slow, emptied = run({"duration_s": 10_000_000, "tick_s": 5, "pumps": pumps, "shared_line": line()})["pumps"]
    assert (slow["ending"], slow["steps"], slow["set_ul"]) == ("keep_open", 10_277_677, Decimal("102776.777777"))
    assert (emptied["ending"], emptied["set_ul"]) == ("empty", Decimal("27777777777.777777"))


def many_pumps():
    pumps = {f"pump {n}": pump(0.36 if n else 360) for n in range(300)}
    clamp = {"line": "shared", "at_s": 10, "alarm_within_s": 60, "clear_after_s": 30}
    outcome = run({"duration_s": 60, "pumps": pumps, "shared_line": line(1000, 0.1, 0.001), "blockages": {"clamp": clamp}})
    assert all(each["foreign_ul"] > 0 for each in outcome["pumps"][1:])


def longest_surge():
    # The 330 uL drain with a time constant of 396,000 s, through more than a million windows.
    clamp = {"line": "shared", "at_s": 0, "alarm_within_s": 400, "clear_after_alarm_s": 0}
    outcome = run({
        "duration_s": 10_000_000, "tick_s": 10, "surge_window_s": 2, "drop_ul": 0.000001,
        "pumps": {"red": pump(3.6)}, "shared_line": line(resistance=100_000), "blockages": {"clamp": clamp},
    })
    surge = outcome["blockages"][0]["surge"]
    assert not surge["is_cut_short"] and 0 <= outcome["pumps"][0]["steps"] / Decimal(100) - surge["volume_ul"] < 1


def longest_windows():
    # Adding up each of a million windows of a million ticks would never finish.
    checks = {str(window): {"pump": "red", "window_s": window, "under_percent": 1} for window in [5, 5_000_000, 10_000_000]}
    outcome = run({
        "duration_s": 10_000_000, "tick_s": 5,
        "pumps": {"red": pump(0.18, syringe=syringe(1000))}, "shared_line": line(), "dose_checks": checks,
    })
    short, half, whole = outcome["dose_checks"]
    assert (short["dose"], short["lowest_percent"]) == ("under", -100)
    assert (half["dose"], half["lowest_percent"], half["highest_percent"]) == ("within", Decimal("-0.04"), 0)
    assert whole["lowest_percent"] == whole["highest_percent"] == outcome["pumps"][0]["error_percent"]


def many_combinations():
    rates = {str(n): {"pumps": {"red": {"rate_ml_h": n}}} for n in range(100, 0, -1)}
    limits = {str(n): {"pumps": {"red": {"alarm_mmhg": n}}} for n in range(201, 301)}
    shortlist = call_for_json("rank", {
        "duration_s": 400, "tick_s": 1, "pumps": {"red": pump(1)}, "shared_line": line(),
        "blockages": {"kink": {"line": "red", "at_s": 0, "alarm_within_s": 100}},
        "vary": {"rate": rates, "limit": limits},
    })

    # The pump takes up 1 uL for each mmHg. In 400 s, 1 mL/h reaches no limit, and 2 mL/h reaches 222.
    assert (shortlist["combinations"], shortlist["missed_alarm"]) == (10_000, 100 + 78)
    assert all(entry["score"]["verdict"] == "missed_alarm" for entry in shortlist["worst"])


def extreme_bench(rng):
    def spread(low, high, places=6):
        if rng.random() < 0.3:
            return rng.choice([low, high])
        return max(low, round(math.exp(rng.uniform(math.log(low), math.log(high))), places))

    def any_line():
        valve = {"valve_mmhg": spread(0.01, 1e5)} if rng.random() < 0.4 else {}
        return {**line(spread(1, 1e6), spread(1e-4, 1e3), spread(1e-4, 1e5)), **valve}

    def any_pump():
        sliding, static = sorted(rng.choice([0, spread(0.01, 1e5)]) for _ in range(2))
        return pump(
            spread(0.001, 1e4, 3),
            alarm_mmhg=spread(1, 1e5),
            drive=drive(spread(1e-6, 1e6), spread(1e-4, 1e3)),
            syringe=syringe(spread(0.001, 1000), spread(1e-4, 1e3), static, sliding),
            line=any_line(),
        )

    duration = spread(1, 1e7, 3)
    pumps = {f"pump {n}": any_pump() for n in range(rng.choice([1, 2, 3, 8]))}
    blockages = {
        f"clamp {n}": {
            "line": rng.choice(["shared", "pump 0"]),
            "at_s": round(duration * rng.random() * 0.9, 3),
            "alarm_within_s": 60,
            rng.choice(["clear_after_s", "clear_after_alarm_s"]): spread(0.001, duration, 3),
        }
        for n in range(rng.randrange(4))
    }
    tick = round(duration / rng.choice([1, 30, 1000]), 3)
    return {"duration_s": duration, "tick_s": tick, "pumps": pumps, "shared_line": any_line(), "blockages": blockages}


def check_dose_by_trace(bench, rng):
    """Adds a check to the bench, and works out its result from a trace of the bench without it."""
    tick_ms = round(bench["tick_s"] * 1000)
    code, trace = call("trace", bench, "--every", str(bench["tick_s"]))
    assert code == 0, bench
    rows = csv.DictReader(trace.splitlines())
    totals = [Fraction(row["delivered_ul_pump 0"]) for row in rows if Fraction(row["time_s"]) * 1000 % tick_ms == 0]
    length = rng.choice([1, rng.randrange(1, len(totals))])
    set_ul = Fraction(str(bench["pumps"]["pump 0"]["rate_ml_h"])) * length * tick_ms / 3600
    errors = [100 * ((end - start) / set_ul - 1) for start, end in zip(totals, totals[length:])]

    under, over = rng.choice([0, 50, 100]), rng.choice([0, 50, 1_000_000])
    check = {"pump": "pump 0", "window_s": length * tick_ms / 1000, "under_percent": under, "over_percent": over}
    [result] = run({**bench, "dose_checks": {"drawn": check}})["dose_checks"]
    assert (result["dose"] == "within") == all(-under <= error <= over for error in errors), (check, bench)
    for end, error in [("lowest", min(errors)), ("highest", max(errors))]:
        reported = (Fraction(result[f"{end}_percent"]), result[f"{end}_at_s"] * 1000)
        assert reported == (round(error, 3), errors.index(error) * tick_ms), (check, bench)


def check_keep_open(bench, rng):
    """Gives a pump a stop and a keep-open rate, and works out its set volume and its steps."""
    stop_s = round(bench["duration_s"] * rng.choice([0, rng.random(), 1]), 3)
    kept = {**bench["pumps"]["pump 0"], "stop_s": stop_s, "keep_open_ml_h": rng.choice([0.001, 0.7, 10_000])}
    result = run({**bench, "pumps": {**bench["pumps"], "pump 0": kept}})["pumps"][0]

    def exact(number):
        return Fraction(str(number))

    def set_pl(seconds):
        rate, first = exact(kept["rate_ml_h"]), min(seconds, exact(stop_s))
        return math.floor((rate * first + min(rate, exact(kept["keep_open_ml_h"])) * (seconds - first)) * 10**9 / 3600)

    allowed_pl = min(set_pl(exact(result.get("alarm_s", bench["duration_s"]))), exact(kept["syringe"]["volume_ml"]) * 10**9)
    assert result["set_ul"] * 10**6 == set_pl(exact(bench["duration_s"])), (kept, bench)
    assert result["steps"] == allowed_pl // (exact(kept["drive"]["step_ul"]) * 10**6), (kept, bench)


longest_run()
longest_keep_open()
many_pumps()
longest_surge()
longest_windows()
many_combinations()
for seed in range(500):
    rng = random.Random(seed)
    bench = extreme_bench(rng)
    run(bench)
    check_dose_by_trace(bench, rng)
    check_keep_open(bench, rng)
