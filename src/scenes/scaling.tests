// Loads are scaled to one Q, which a run that's left out never sets.
import server/scenarios { read_file, run_command }
import ../main {
  example_log, expect_notices, reduce_text, run_rows, see_notices, three_sensors, west_taps,
  with_inputs,
}

test "--q scales the loads" with scenarios {
  with_inputs(() => {
    expect reduce_text(example_log, "--q 400").stdout.contains("14.310835  -12.800000   6.400000")
  })
}

test "the results say what each run's Q was, and what it was scaled to" with scenarios {
  (options, scaled_to) = each(("", 100), ("--q 400", 400))
  with_inputs(() => {
    result = reduce_text(example_log.replace("90 Q 100", "90 Q 50"), options)
    expect result.stdout.contains("at a dynamic pressure of {scaled_to} Pa\n")
    expect read_file("out/runs.csv") == """
      run,direction,q,scaled_to_q,samples,dead_taps
      1,0,100,{scaled_to},3,0
      2,90,50,{scaled_to},3,1

      """
  })
}

test "loads are scaled to the Q of the first run that's reduced" with scenarios {
  text = """
    SENSORS 3 RANGE 500
    ZERO 0 0 0 0
    RUN 1 DIRECTION 0 Q 20
    SAMPLE 0.5 1 2 3
    RUN 2 DIRECTION 0 Q 50
    SAMPLE 1 10 20 30
    SAMPLE 2 40 50 60
    SAMPLE 3 10 20 30
    RUN 3 DIRECTION 10 Q 100
    SAMPLE 4 10 20 30
    SAMPLE 5 100 110 120
    SAMPLE 6 10 20 30
    ZERO 7 0 0 0

    """
  with_inputs(west_taps(3, :upward), text, () => {
    result = run_command("taps log out")
    expect_notices(result, ["run 1 (direction 0) left out: it has fewer than 3 samples"])
    expect result.stdout == """
      Worst direction for each floor, in N and N m, at a dynamic pressure of 50 Pa
      floor  direction  run       force          fx        fy        mz
          1         10    3  165.000000  165.000000  0.000000  0.000000
      {see_notices}
      """
  })
}

test "a first run with the fan off doesn't turn the loads to zero" with scenarios {
  (_, some(from_second_zero)) = example_log.cut_text("ZERO 4") else panic("it's in the example")
  fan_off = """
    SENSORS 4 RANGE 500
    ZERO 0 0 0 0 0
    RUN 1 DIRECTION 0 Q 0.00001
    SAMPLE 1 1 1 1 1
    SAMPLE 2 2 2 2 2
    SAMPLE 3 3 3 3 3
    """
  with_inputs(() => {
    result = reduce_text("{fan_off}\nZERO 4{from_second_zero}")
    expect_notices(result, ["run 1 (direction 0) left out: every tap on face west is dead"])
    expect result.stdout == """
      Worst direction for each floor, in N and N m, at a dynamic pressure of 100 Pa
      floor  direction  run     force         fx        fy        mz
          1         90    2  3.577709  -3.200000  1.600000  0.080000
          2         90    2  2.236068  -2.000000  1.000000  0.050000
      Covered for 1 dead tap: see dead-taps.csv
      {see_notices}
      """
  })
}

// A good run, or one of the reasons to leave a run out.
table Fate  | sample_count: Int | gust: Int {
  good      | 3                 | 30
  too_short | 2                 | 30
  dead_face | 3                 | 0
  too_large | 3                 | 100_000_000_000_000
}

type WindQ = Int where 20 <= it <= 200
data FatedRun { fate: Fate, q: WindQ }

test "runs that are left out change neither the Q nor the loads" (
  drawn: [FatedRun; 4],
  chosen: WindQ?,
) with scenarios {
  first_good = drawn.first_where(run => run.fate is :good) else return
  var whole = three_sensors.replace("500", "1e15"), just_good = copy whole
  for at, run in drawn {
    rows = run_rows(at + 1, 10 * at, run.q, run.fate.sample_count, run.fate.gust)
    whole += rows
    if run.fate is :good { just_good += rows }
  }

  options = if chosen is some(q) { "--q {q}" } else { "" }
  with_inputs(west_taps(3, :upward), whole, () => {
    result = run_command("{options} taps log out")
    expect result.stdout.contains("at a dynamic pressure of {chosen else first_good.q} Pa\n")

    _ = run_command("{options} taps - just-good", input: just_good)
    for name in ["runs.csv", "peaks.csv", "worst.csv"] {
      expect read_file("out/{name}") == read_file("just-good/{name}")
    }
  })
}
