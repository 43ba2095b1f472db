"""What the scripts here share: the parts of a bench, and a way to call the built program, $PROGRAM."""
import json
import os
import subprocess


def call(command, bench, *options):
    """Gives the bench to a command, and returns its exit code and output. It mustn't refuse the bench."""
    done = subprocess.run(
        [os.environ["PROGRAM"], command, "-", *options],
        input=json.dumps(bench), capture_output=True, text=True,
    )
    assert done.returncode in (0, 1), (done.stderr, bench)
    return done.returncode, done.stdout


def line(volume=100, compliance=0.1, resistance=0.1):
    return {"volume_ul": volume, "compliance_ul_per_mmhg": compliance, "resistance_mmhg_per_ml_h": resistance}


def drive(step=0.01, compliance=0.4, slack=0):
    return {"step_ul": step, "compliance_ul_per_mmhg": compliance, "slack_ul": slack}


def syringe(volume=50, compliance=0.5, static=0, sliding=0):
    return {
        "volume_ml": volume, "compliance_ul_per_mmhg": compliance,
        "static_friction_mmhg": static, "sliding_friction_mmhg": sliding,
    }


def pump(rate, **fields):
    """Unless `fields` say otherwise, it has no friction, and takes up 1 uL for each mmHg."""
    return {"rate_ml_h": rate, "alarm_mmhg": 300, "drive": drive(), "syringe": syringe(), "line": line(), **fields}
