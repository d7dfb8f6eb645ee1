// Reads a team's folder, which has cars/NAME.json and sensors/NAME.csv, and plans each car.
import csv
import io
import json
import ./bench { Bench }
import ./car { Channel }
import ./label { Label }
import ./planning { Plan }

pub data PlannedCar { name: Label, plan: Plan }

// `file` is the path within the team's folder.
pub data BadInput { file: Text, reason: Text }

// Returns the cars in order of name.
pub fn plan_cars(team: Path) -> List<PlannedCar> {
  claim never uses files except [files.read]

  files = io.list_names("{team}/cars") catch e {
    fail BadInput { file: "cars", reason: "{e.reason}" }
  }

  var cars = List<PlannedCar>()
  for file in files {
    if file.starts_with(".") { continue }  // Editors and file managers leave these.
    (stem, some(extension)) = file.cut_last('.') else continue
    if not extension.equals_no_case_ascii("json") { continue }
    if extension != "json" {
      reason = "rename it to end in lowercase .json, as in {stem}.json"
      fail BadInput { file: "cars/{file}", reason }
    }

    name = Label.of(stem)
      else fail BadInput { file: "cars/{file}", reason: "its name can't be printed" }
    cars.push(PlannedCar { name, plan: plan_car(team, file) })
  }

  if cars.is_empty() {
    fail BadInput { file: "cars", reason: "it has no .json files" }
  }

  cars
}

fn plan_car(team: Path, file: Str) -> Plan {
  // The plan is for the car that was read, and each channel has the sensor that it names.
  claim if succeeds {
    any car.parse(_) returned described {
      identical(result.logger, described.logger)
        and result.channels.size == described.channels.size
        and every i, each in result.channels { identical(each.channel, described.channels[i]) }
    }
  }

  claim if succeeds {
    every each in result.channels {
      any read_sensor(_, channel) returned sensor {
        channel.sensor == each.channel.sensor and identical(sensor, each.sensor)
      }
    }
  }

  {
    described = car.parse(io.read_text("{team}/cars/{file}"))
    Plan(described, described.channels.map(channel => read_sensor(team, channel)))
  } catch e {
    reason = match e {
      BadInput(in_sensor) => fail in_sensor
      io.Error(unread) => "{unread.reason}"
      json.Error(malformed) => "{malformed}"
      car.Problem(problem) => problem.message()
      planning.Problem(problem) => problem.message()
    }

    fail BadInput { file: "cars/{file}", reason }
  }
}

fn read_sensor(team: Path, channel: Channel) -> Bench {
  name = channel.sensor
  bench.parse(io.read_text("{team}/sensors/{name}.csv"), channel.fit) catch e {
    reason = match e {
      io.Error(unread) => "{unread.reason}"
      csv.ParseError(malformed) => "{malformed}"
      bench.Problem(problem) => problem.message(channel.name)
    }

    fail BadInput { file: "sensors/{name}.csv", reason }
  }
}
