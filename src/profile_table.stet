// The CSV report that has a row for each water level at a picked section.
import ./lanes
import ./profile_rows { Printer }
import ./readings { Profiles }
import ./river { Scenario }
import ./study { Study }

const batch_levels = 1 << 18

// The text is twelve times the size of the readings. So it's only spelled out when it's their turn
// to be written, into a page that stays in the cache.
type Solved { scenarios: List<Scenario>, profiles: Profiles }

pub fn write<E: Copy>(study: Study, write_out: concurrent fn([u8]) fails E) {
  write_out("flow,sea,roughness,station,bed,level,clearance,dikes,flagged\n")
  var last = study.fold(
    study.sweep.size(),
    batch_levels,
    Printer.new(study.sections),
    (start, end) => {
      scenarios = study.sweep.scenarios(start, end)
      Solved { profiles: solve(study, scenarios), scenarios }
    },
    (edit printer, take solved) => for n, scenario in solved.scenarios {
      printer.print(scenario, solved.profiles.of_scenario(n), write_out)
    },
  )

  last.page.flush(write_out)
}

fn solve(study: Study, scenarios: [Scenario]) -> Profiles {
  claim if study.is_plain { lanes.Batch.step never called }

  if study.is_plain {
    readings.plain_profiles(study.sections, scenarios, study.required)
  } else {
    readings.profiles(study.sections, scenarios, study.required)
  }
}
