import cli
import io
import system
import ./report
import ./team { PlannedCar }

// Writes each car's lookup tables, fault thresholds and error sheet.
data Options {
  team: cli.File,  // the folder with cars/NAME.json and sensors/NAME.csv
  out: cli.File,   // the folder to write to
}

Options is cli.Cli { team as "TEAM", out as "OUT" }

table Outcome | exit_code: u8 {
  all_met     | 0
  some_missed | 1
  bad_input   | 2
  not_written | 3
}

fn main() -> u8 {
  // Nothing is written until every car has been planned, and then it's those plans.
  claim before save_cars(_, saved) {
    any team.plan_cars(_) returned cars { identical(saved, cars) }
  }

  claim never uses files except [team.plan_cars, save_cars]

  // Apart from --help, 0 and 1 mean that the cars were saved, and say whether any channel misses.
  claim if result <= 1 {
    team.plan_cars never called
      or any save_cars(_, saved) returned _ { (result == 0) == all_within_accuracy(saved) }
  }

  options = cli.read<Options>("caltables") catch e { return cli.report(e) }

  // Every car is planned before any is saved, so a mistake in the input changes no file.
  cars = team.plan_cars(options.team.path()) catch e {
    return give_up(:bad_input, "{options.team.text().trim_suffix("/")}/{e.file}: {e.reason}")
  }

  save_cars(options.out.path(), cars) catch e { return give_up(:not_written, e.unquoted()) }

  summary = cars.map(each => report.summary(each.name, each.plan)).join("")
  io.write_stdout(summary) catch e { return give_up(:not_written, e.unquoted()) }
  outcome_of(cars).exit_code
}

spec fn all_within_accuracy(cars: [PlannedCar]) -> Bool {
  every each in cars {
    every planned in each.plan.channels {
      planned.error_plus_scatter() <= planned.channel.accuracy.units
    }
  }
}

fn outcome_of(cars: [PlannedCar]) -> Outcome {
  if cars.all(each => each.plan.misses().is_empty()) { :all_met } else { :some_missed }
}

fn give_up(outcome: Outcome, message: Str) -> u8 {
  io.report(outcome.exit_code, "caltables: {system.unquoted_line(message)}")
}

fn save_cars(out: Path, cars: [PlannedCar]) {
  io.make_folders(out)
  _lock = io.lock("{out}/")
  for each in cars { save_car(out, each) }
}

// The old sheet and thresholds go first, so that a crash can't leave them beside the new tables.
fn save_car(out: Path, planned: PlannedCar) {
  PlannedCar { name, plan } = planned
  sheet: Path = "{out}/{name}.errors.txt"
  faults: Path = "{out}/{name}.faults.csv"
  io.remove(sheet)
  io.remove(faults)

  io.save("{out}/{name}.tables.csv", report.tables(plan))
  io.save(faults, report.faults(plan))
  io.save(sheet, report.error_sheet(name, plan))
}
