// A damaged or blank scan is rejected whole, and costs only itself.
import server/scenarios { CommandResult, read_file, run_command }
import ../main {
  example_log, example_summary, example_taps, expect_notices, reduce_text, see_notices, with_inputs,
}

test "none of a short or long sample's values reach the results" with scenarios {
  (rest, count) = each(("400", 3), ("400 400 400", 5))
  with_inputs(() => {
    text = example_log.replace("SAMPLE 2 ", "SAMPLE 1.5 400 400\n {rest}\nSAMPLE 2 ")
    notice = "line 9: sample rejected: it has {count} values, not 4\n"
    stdout = "{example_summary}{see_notices}"
    expect reduce_text(text)
      == CommandResult { exit_code: 1, stdout, stderr: "tap-reducer: {notice}" }
    expect read_file("out/notices.txt") == notice
  })
}

test "a sample that a scanner's warning broke into costs only that sample" with scenarios {
  warning = each("OVERRUN", "[truncated]")
  with_inputs(() => {
    result = reduce_text(example_log.replace("SAMPLE 2 ", "SAMPLE 1.5 400 {warning}\nSAMPLE 2 "))
    expect result.stderr == "tap-reducer: line 9: sample rejected: it has 2 values, not 4\n"
    expect result.exit_code == 1 and result.stdout.starts_with(example_summary)
  })
}

test "a log that was cut off in its last zero says what that cost" with scenarios {
  with_inputs(() => {
    result = reduce_text(example_log.trim_end())
    expect result.exit_code == 1
    expect result.stderr == """
      tap-reducer: line 22: zero rejected: the log ends in the middle of a row
      tap-reducer: run 2 (direction 90) isn't between two zeros, so some of its drift may remain

      """
    expect read_file("out/notices.txt") == result.stderr.replace("tap-reducer: ", "")
  })
}

test "a blank scan costs only itself" with scenarios {
  (next, blank, notice) = each(
    ("ZERO 4", "SAMPLE 3.5 NaN NaN\n NaN NaN", "line 13: sample rejected: every value is NaN"),
    ("RUN 2", "ZERO 4.5 NaN NaN NaN NaN", "line 15: zero rejected: every value is NaN"),
  )

  with_inputs(() => {
    result = reduce_text(example_log.replace(next, "{blank}\n{next}"))
    expect_notices(result, [notice])
    expect result.stdout == "{example_summary}{see_notices}"
  })
}

// A blank scan may come before any of the example's 10 records that follow SENSORS, or at its end.
type Place = Int where 0 <= it <= 10
type Tenths = Int where 0 <= it <= 90
data Blank { place: Place, is_zero: Bool, time: Tenths, wraps: Bool }
type Blanks = List<Blank> where it.size <= 5

test "blank scans change no result, wherever they are and whatever their times" (blanks: Blanks)
    with scenarios {
  var text = "", notices = List<Text>(), place = 0
  for row in example_log.lines() + [""] {
    if row.is_empty() or ["ZERO", "RUN", "SAMPLE"].any(keyword => row.starts_with(keyword)) {
      for blank in blanks.filter(each => each.place == place) {
        keyword = if blank.is_zero { "ZERO" } else { "SAMPLE" }
        line = text.count("\n") + 1
        notices.push("line {line}: {keyword.lower_ascii()} rejected: every value is NaN")
        gap = if blank.wraps { "\n" } else { " " }
        text += "{keyword} {F64(blank.time) / 10.0} NaN nan{gap}NAN NaN\n"
      }

      place += 1
    }

    text += "{row}\n"
  }

  expect notices.size == blanks.size
  with_inputs(() => {
    expect_notices(reduce_text(text), notices)
    expect run_command("taps log plain").exit_code == 0
    records = ["1/run-1", "1/run-2", "2/run-1", "2/run-2"].map(name => "floor-{name}")
    for name in records + ["peaks", "worst", "runs", "dead-taps"] {
      expect read_file("out/{name}.csv") == read_file("plain/{name}.csv")
    }
  })
}

test "a scan with any number is taken in, even a saturated one with no tap" with scenarios {
  scan = "{each("SAMPLE", "ZERO")} 3.5 NaN NaN NaN {each("7", "500", "-500")}"
  with_inputs(example_taps.replace("0.02,4,", "0.02,off,"), () => {
    expect_notices(reduce_text(example_log.replace("ZERO 4", "{scan}\nZERO 4")), [
      "run 1 (direction 0) left out: every tap on face west is dead",
    ])
  })
}
