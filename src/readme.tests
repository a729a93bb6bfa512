// README.md's examples have to be what the program reads and prints.
import server/scenarios
import ./input_files { example_station, trip_forecast, trip_station }
import ./main { run_report, run_sheet, with_files }

const readme: [u8] = embed "../README.md"
const morning: [u8] = embed "../example/morning.csv"

test "README.md shows both of the first example's files whole" {
  expect readme.contains("```json\n{example_station.utf8_lossy()}```\n")
  expect readme.contains("```csv\n{morning.utf8_lossy()}```\n")
}

test "README.md's first example runs as shown" with scenarios {
  with_files(example_station, morning, () => {
    result = run_report()
    expect result.exit_code == 0 and result.stderr == ""
    expect readme.contains("example/station.json example/morning.csv\n\n```\n{result.stdout}```\n")
  })
}

test "README.md's example of trip cover runs as shown" with scenarios {
  with_files(trip_station, trip_forecast, () => {
    result = run_report()
    expect result.exit_code == 4
    expect readme.contains("example/trip_forecast.csv\n\n```\n{result.stdout}```\n")
  })
}

test "README.md's example of the sheet runs as shown" with scenarios {
  with_files(trip_station, trip_forecast, () => {
    result = run_sheet()
    expect result.exit_code == 4
    expect readme.contains("example/trip_forecast.csv\n\n```\n{result.stdout}```\n")
    expect readme.contains("has one list:\n\n```{result.stderr}```\n")
  })
}
