// A signed inspection.
import time
import ./matching { is_matched }
import ./measure { Field }
import ./plan { Plan, Survey }

// When a sheet was signed in place of the one before it, and why.
pub data Correction { day: time.Date, reason: Text }

// `day` is the day of measuring, and `fitter` is who signed this sheet, even if it's a correction.
// It keeps the limits that it was signed by, so changing the depot's limits doesn't change what was
// signed. `rechecked` has the readings that were questioned, and that the fitter measured again.
pub data Visit {
  day: time.Date,
  fitter: Text,
  survey: Survey,
  rechecked: List<Field> = [],
  remarks: Text = "",
  correction: Correction? = none,
  has_example_limits: Bool = false,

  // The serial number of each axle that was fitted since the sheet before.
  serials: Map<Int, Text> = Map(),
}

pub fn Visit.plan(self) -> Plan { Plan(@survey) }

// The tram's length when this was signed.
pub fn Visit.bogies(self) -> Int { @survey.readings.size / 4 }

// Whether a tram can go back into service as it stands. If it can't, its sheet is a work order.
pub fn is_pass(survey: Survey) -> Bool {
  claim result == is_fit_for_service(survey)

  Plan(survey).jobs.all(job => job == :leave)
}

spec fn is_fit_for_service(survey: Survey) -> Bool {
  limits = survey.limits
  is_matched(survey.readings.map(reading => reading.diameter), limits)
    and every wheel, reading in survey.readings {
      reading.diameter >= limits.scrap_diameter
        and reading.flange >= limits.thinnest_flange
        and reading.flat <= limits.longest_flat
        and not survey.condemned.has(wheel / 2)
    }
}
