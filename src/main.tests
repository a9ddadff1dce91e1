// The README's first example, and the help. The folder end_to_end has the other runs of main, by
// subject.
import server/scenarios { CommandResult }
import ./end_to_end/setup { run_on }
import ./samples

test "the example's worksheet" with scenarios {
  expect run_on(samples.parcel, arguments: "rules parcel")
    == CommandResult { exit_code: 3, stdout: samples.worksheet.utf8_lossy() }
}

test "the amount is final once the boots have been weighed" with scenarios {
  weighed = run_on(samples.parcel.replace(`1.8 kg"`, `1.8 kg", "weighed": "1.72 kg"`))
  expect weighed.exit_code == 0
  expect weighed.stdout.ends_with(
    "Amount due: 66.25 EUR\nNo weights within the stated ranges would change it.\n"
  )
}

test "the help gives the operands and the exit codes" with scenarios {
  stdout = """
    usage: parcel-duty RULES PARCEL
    Prints the duty and taxes on a parcel. Exits with 0 if the amount is final, 2 if a file is
    refused, 3 if items should be weighed, and 4 if the parcel is held for review.
      RULES   the tariff, exchange rates, taxes and exemptions, as JSON
      PARCEL  the declaration, as JSON, or - for standard input
      -h, --help

    """
  expect run_on(samples.parcel, arguments: "--help") == CommandResult { exit_code: 0, stdout }
}
