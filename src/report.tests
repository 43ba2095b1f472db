// Every number differs, so that two columns can't change places unnoticed.
fn sample() -> Outcome {
  red = PumpResult {
    name: "red",
    ending: :alarm,
    alarm_s: 1,
    steps: 2,
    set_ul: 3,
    pumped_ul: 4,
    delivered_ul: 5,
    error_percent: 6,
    flow_delay_s: 7,
    arrival_delay_s: 8,
    backflow_ul: 9,
    foreign_ul: 10,
    peak_mmhg: 11.0,
  }

  blue = PumpResult {
    ..red,
    name: "blue",
    ending: :idle,
    alarm_s: none,
    error_percent: none,
    flow_delay_s: none,
    arrival_delay_s: none,
  }

  kink = BlockageResult {
    name: "kink",
    line: "shared",
    at_s: 12,
    alarm_within_s: 13,
    detection: :late,
    alarm_delay_s: 14,
    alarmed_pump: "red",
    cleared_s: 15,
    due_to_clear_s: none,
    surge: Surge { volume_ul: 16, released_ul: Map.of_pairs([("red", 17)]), is_cut_short: true },
  }

  tap = BlockageResult {
    ..kink,
    name: "tap",
    line: "blue",
    detection: :missed,
    alarm_delay_s: none,
    alarmed_pump: none,
    cleared_s: none,
    surge: none,
  }

  fluid = FluidResult {
    name: "red",
    loaded_ul: 18,
    in_pumps_ul: 19,
    in_shared_line_ul: 20,
    delivered_ul: 21,
  }

  Outcome { first_drop_s: none, pumps: [red, blue], blockages: [kink, tap], fluids: [fluid] }
}

test "each result is printed under its own heading" {
  expected = """
    First drop at the outlet: never

    pump  flow delay s  arrival delay s  backflow uL  foreign uL  peak mmHg
    red              7                8          9.0        10.0       11.0
    blue             -                -          9.0        10.0       11.0

    pump  at end  alarm s  steps  set uL  pumped uL  delivered uL  error %
    red   alarm         1      2     3.0        4.0           5.0      6.0
    blue  idle          -      2     3.0        4.0           5.0        -

    blockage  line    alarm   from  at s  alarm delay s  limit s  cleared s
    kink      shared  LATE    red     12             14       13         15
    tap       blue    MISSED  -       12              -       13          -

    Surge after kink: 16.0 uL (released: red 17.0). The run ended while it was being measured.

    fluid  loaded uL  in pumps uL  in shared line uL  delivered uL
    red         18.0         19.0               20.0          21.0

    FAIL: missed alarm

    """
  expect text(sample()) == expected
}

test "a blockage that was due to clear after the run says so" {
  var ran = sample()
  ran.blockages[1].due_to_clear_s = 22
  expect text(ran)
    .contains("\nSurge after tap: not measured. It was due to clear after the run, at 22 s.\n")
}
