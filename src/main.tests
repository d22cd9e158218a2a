// These tests run the real main on a simulated machine.
import server/scenarios { CommandResult, run_command, start_command, write_file }
import ./leave/samples { example_plan, example_scheme }
import ./report/fixtures { Family, Worker, paid_weekdays, period }

fn with_tool(scene: fn()) {
  scenarios.run(
    main,
    autostart: false,
    files: [("scheme", example_scheme), ("plan", example_plan)],
    scene,
  )
}

fn refusal(exit_code: u8, message: Str) -> CommandResult {
  CommandResult { exit_code, stderr: "leaveplan: {message}\n" }
}

const example_report: Str = embed "../examples/report.txt"

test "the example gets its report" with scenarios {
  with_tool(() => {
    expect run_command("scheme plan") == CommandResult { stdout: example_report }
    expect run_command("--help").stdout.contains("usage")
  })
}

const readme: Str = embed "../README.md"
const summer_plan: Str = embed "../examples/summer.json"

test "README.md shows its first plan, and all of that plan's report" {
  expect readme.contains("```json\n{summer_plan}```")
  expect readme.contains("```text\n{report_on(example_scheme, summer_plan)}```")
}

test "a plan that asks for too much is shown what won't be paid, and why" {
  scheme = example_scheme.replace(`"days": 60`, `"days": 10`).replace("210", "100")
  expected = """
    parent  level   first       last          days  why
    Jonas   income  2027-06-21  2027-06-25       5  the days together are used up
    Jonas   income  2028-07-04  2028-10-12  27 1/2  their own and the shared days are gone
    Elin    income  2028-08-30  2028-10-04       3  their own and the shared days are gone
    """
  expect report_on(scheme, example_plan).contains(expected)

  // His Thursdays are paid, so each Wednesday has its own row.
  plan = example_plan.replace(`"wed": {"paid": 0.5},`, `"wed": {"paid": 1},`)
  expect report_on(example_scheme, plan).contains("""
    parent  level   first       last        days  why
    Jonas   income  2028-09-13  2028-09-13   1/2  the child is too old for days together
    Jonas   income  2028-09-20  2028-09-20   1/2  the child is too old for days together
    Jonas   income  2028-09-27  2028-09-27   1/2  the child is too old for days together
    Jonas   income  2028-10-04  2028-10-04   1/2  the child is too old for days together
    Elin is listed first in the plan, and so is paid first when both can't be.
    """)
}

test "an employer's name that was pasted with a no-break space gets that employer's notice" {
  plan = example_plan.replace("Region Skåne", "Region\u{a0}Skåne")
  expect report_on(example_scheme, plan).replace("\u{a0}", " ") == example_report
}

test "a name can't put control characters in the report" {
  expect not report_on(example_scheme, example_plan.replace("Elin", `\u001b[2J`)).has(27)
}

test "each failure has its message and its exit code" with scenarios {
  with_tool(() => {
    expect run_command("scheme x") == refusal(2, `"x": no such file or folder`)
    write_file("empty", `{}`)
    expect run_command("empty plan") == refusal(1, `scheme: line 1: "levels": is needed`)
    expect run_command("scheme empty") == refusal(1, `plan: line 1: "born": is needed`)
    write_file("late", example_plan.replace("202", "999"))
    expect run_command("scheme late")
      == refusal(1, "an age limit or a notice falls outside the years 0 to 9999")
  })
}

test "periods that overlap are refused, and so is a stretch of 5,001 dates" with scenarios {
  with_tool(() => {
    leave = [
      period("2027-06-07", "2027-06-14", [paid_weekdays]),
      period("2027-06-14", "2027-06-20", [paid_weekdays]),
    ]

    write_file("overlapping", Family { elin: Worker { leave } }.plan_json())
    expect run_command("scheme overlapping")
      == refusal(1, "plan: Elin: leave from 2027-06-14: it overlaps the leave from 2027-06-07")
    write_file("long", Family { preschool: "2041-02-14", stretch: `{}` }.plan_json())
    expect run_command("scheme long")
      == refusal(1, "plan: stretch: the plan has 5,001 dates, and at most 5,000 can be stretched")
  })
}

// Changes one byte of a text, or truncates it there.
fn damaged(text: Str, position: u16, new_byte: u8?) -> Text {
  var bytes = copy text.bytes
  index = Int(position) % bytes.size
  if new_byte is some(byte) { bytes[index] = byte } else { bytes.truncate(index) }
  bytes.utf8_lossy()
}

test "a damaged file is read or refused, and never panics" (position: u16, new_byte: u8?) {
  _ = report_on(damaged(example_scheme, position, new_byte), example_plan) catch e {
    expect e is :invalid(_)
  }

  _ = report_on(example_scheme, damaged(example_plan, position, new_byte)) catch e {
    expect e is :invalid(_)
  }
}

test "a reader that goes away ends the tool with 141" with scenarios {
  with_tool(() => {
    process = start_command("scheme plan")
    process.close_output()
    expect process.wait_for_exit(1m) == 141
  })
}
