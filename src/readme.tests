// README.md's examples have to be what the program prints.
import server/scenarios
import ./input_files { trip_forecast, trip_station }
import ./main { run_report, run_sheet, with_files }

const readme: [u8] = embed "../README.md"

test "README.md's example of trip cover runs as shown" with scenarios {
  with_files(trip_station, trip_forecast, () => {
    result = run_report()
    expect result.exit_code == 4
    expect readme.contains("example/trip_forecast.csv\n\n```\n{result.stdout}```\n")
  })
}

test "README.md's example of the sheet runs as shown" with scenarios {
  with_files(trip_station, trip_forecast, () => {
    result = run_sheet()
    expect result.exit_code == 4
    expect readme.contains("example/trip_forecast.csv\n\n```\n{result.stdout}```\n")
    expect readme.contains("Here it's:\n\n```{result.stderr}```\n")
  })
}
