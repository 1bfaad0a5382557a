// Turns a whole tram's readings into a job for each wheel.
import ./layout { axle_of, is_whole_tram, partner_of }
import ./limits { Limits, Tolerance }
import ./matching { fits_under, is_matched, largest_matched, stays_matched }
import ./reading { Diameter, Mm, Reading }
import ./wear { is_restored_at, is_scrap, restored_size, worst_fault }

// Which rules a survey is planned by. The first had no windows, ranges or least cut. A sheet that
// was saved without saying was signed under those.
pub type Rules = exact_sizes | windows_and_ranges

// A reading for every wheel, and the limits to judge them by. `condemned` has the axles that are
// to be replaced whatever they measure. The fitter ticked all but those in `without_serial`, which
// were ordered replaced before, and were given no serial number.
pub data Survey {
  readings: List<Reading>,
  condemned: List<Int> = [],
  without_serial: List<Int> = [],
  limits: Limits,
  rules: Rules = :exact_sizes,
}
  where is_whole_tram(readings.size)
    and (rules != :exact_sizes or (limits.lathe_tolerance == 0 and limits.least_cut == 0))

pub type Job = leave | cut | replace

// Each wheel's job, and its size afterward: the reading of one that's left, the target of one
// that's cut, or the largest that would do for a replacement.
pub type Plan {
  pub readonly survey: Survey,
  pub readonly jobs: List<Job>,
  pub readonly sizes: List<Diameter>,
}
  claim @jobs.size == @survey.readings.size and @sizes.size == @jobs.size
  // The targets satisfy every matching limit at once.
  claim is_matched(@sizes, @survey.limits)
  // No wheel's target exceeds its present diameter, and none is below the scrap size.
  claim every wheel, job in @jobs {
    job == :replace or @sizes[wheel] <= @survey.readings[wheel].diameter
  }
  claim every size in @sizes { size >= @survey.limits.scrap_diameter }
  // No wheel stays on the tram with a fault.
  claim every wheel, job in @jobs {
    job == :replace or is_restored_at(@sizes[wheel], @survey.readings[wheel], @survey.limits)
  }
  // All of that holds across each window too, and each cut is deep enough.
  claim is_answer(@sizes, @survey, @jobs)
  claim every wheel, job in @jobs {
    job != :cut
      or @sizes[wheel].units - @survey.limits.lathe_tolerance.units
        >= @survey.limits.scrap_diameter.units
  }
  // Each job fits its size.
  claim every wheel, job in @jobs {
    match job {
      :leave => @sizes[wheel] == @survey.readings[wheel].diameter
      :cut => @sizes[wheel] < @survey.readings[wheel].diameter
      :replace => @sizes[wheel] <= @survey.limits.new_diameter
    }
  }
  // An axle is replaced whole, and one size does for both of its new wheels.
  claim every wheel, job in @jobs {
    left = wheel / 2 * 2
    (job == :replace) == (@jobs[left] == :replace)
      and (job != :replace or @sizes[wheel] == @sizes[left])
  }

// Whether a wheel is too far gone: it's below the scrap size, or it has a fault that even the
// lowest window wouldn't cure.
spec fn is_beyond_saving(wheel: Reading, limits: Limits) -> Bool {
  wheel.diameter < limits.scrap_diameter
    or (not is_restored_at(wheel.diameter, wheel, limits)
      and not is_restored_at(limits.scrap_diameter + limits.lathe_tolerance * 2, wheel, limits))
}

pub fn Plan.new(survey: Survey) -> Plan {
  claim never panics
  claim terminates
  claim result.survey == survey

  // An axle is replaced whole, and only if it's condemned or has a wheel that can't be saved.
  claim every wheel, job in result.jobs {
    (job == :replace)
      == (survey.condemned.has(wheel / 2)
        or is_beyond_saving(survey.readings[wheel / 2 * 2], survey.limits)
        or is_beyond_saving(survey.readings[wheel / 2 * 2 + 1], survey.limits))
  }

  // The cuts are the smallest: with the same axles replaced, no other answer leaves any wheel
  // larger.
  claim every rival: List<Diameter> {
    if is_answer(rival, survey, result.jobs) { fits_under(rival, result.sizes) }
  }

  // A wheel that has to be cut gets a window and at least the least cut, so it can end up lower
  // than matching asked. That may force another cut, so it goes round until none is forced.
  var jobs = survey.own_jobs()
  loop {
    invariant are_possible(jobs, survey)
    invariant every rival: List<Diameter> {
      if is_answer(rival, survey, jobs) { makes_each_cut(rival, survey, jobs) }
    }

    decreases jobs.count(job => job == :leave)

    prove every wheel, ceiling in survey.ceilings(jobs) {
      ceiling - survey.margins(jobs)[wheel] >= survey.limits.scrap_diameter
    }

    sizes = survey.largest_sizes(jobs)
    prove every rival: List<Diameter> {
      if is_answer(rival, survey, jobs) {
        fits_under(rival, survey.ceilings(jobs))
          and stays_matched(rival, survey.margins(jobs), survey.limits)
      }
    }

    needed = survey.jobs_for(jobs, sizes)
    if needed == jobs {
      prove is_answer(sizes, survey, jobs)
      return Plan { survey, jobs, sizes }
    }

    prove every rival: List<Diameter> {
      if is_answer(rival, survey, needed) { is_answer(rival, survey, jobs) }
    }

    jobs = needed
  }
}

// Whether these sizes stay matched across their windows, restore each wheel that stays, and could
// be made by the lathe or from new wheels. A wheel is cut unless its size is its reading.
spec fn is_answer(sizes: [Diameter], survey: Survey, jobs: [Job]) -> Bool {
  limits = survey.limits
  sizes.size == jobs.size == survey.readings.size
    and every wheel, size in sizes {
      reading = survey.readings[wheel]
      if jobs[wheel] == :replace {
        size <= limits.new_diameter
      } else if size == reading.diameter {
        is_restored_at(size, reading, limits)
      } else {
        is_restored_at(size + limits.lathe_tolerance, reading, limits)
          and (reading.diameter - size >= limits.least_cut
            or size - limits.lathe_tolerance <= limits.scrap_diameter)
      }
    }
    and every a in 0..sizes.size {
      every b in 0..sizes.size {
        top = sizes[a].units + tenths_of_play(a, sizes, survey, jobs)
        gap = top - (sizes[b].units - tenths_of_play(b, sizes, survey, jobs))
        (a / 2 != b / 2 or gap <= limits.axle.units)
          and (a / 4 != b / 4 or gap <= limits.bogie.units)
          and gap <= limits.tram.units
      }
    }
}

spec fn tenths_of_play(wheel: Int, sizes: [Diameter], survey: Survey, jobs: [Job]) -> Int {
  is_cut = jobs[wheel] != :replace and sizes[wheel] != survey.readings[wheel].diameter
  if is_cut { survey.limits.lathe_tolerance.units } else { 0 }
}

// Whether each wheel has its own job, or else is sound and has room for a cut's window.
spec fn are_possible(jobs: [Job], survey: Survey) -> Bool {
  jobs.size == survey.readings.size and every wheel, job in jobs {
    room = survey.readings[wheel].diameter.units - survey.limits.scrap_diameter.units
    job == survey.own_job(wheel)
      or (job == :cut
        and survey.own_job(wheel) == :leave
        and room >= 2 * survey.limits.lathe_tolerance.units)
  }
}

spec fn makes_each_cut(sizes: [Diameter], survey: Survey, jobs: [Job]) -> Bool {
  every wheel, job in jobs {
    job != :cut or sizes[wheel] < survey.readings[wheel].diameter
  }
}

// The largest sizes that these jobs allow. A wheel that's to be left may come out below its
// reading.
pub fn Survey.largest_sizes(self, jobs: [Job]) -> List<Diameter> {
  largest_matched(@ceilings(jobs), @margins(jobs), @limits)
}

// The largest that each wheel could be after its job, if it didn't have to match the others. No
// window is below the scrap size, and matching never goes below the lowest of them, so it can't
// scrap another axle.
pub fn Survey.ceilings(self, jobs: [Job]) -> List<Diameter> {
  List.filled_by(@readings.size, wheel => @ceiling(wheel, jobs[wheel]))
}

fn Survey.ceiling(self, wheel: Int, job: Job) -> Diameter {
  (reading, tolerance) = (@readings[wheel], @limits.lathe_tolerance)
  match job {
    :leave => reading.diameter
    :cut => {
      after_least_cut =
        max(reading.diameter - @limits.least_cut, @limits.scrap_diameter + tolerance)
      min(restored_size(reading, @limits) - tolerance, after_least_cut)
    }
    :replace => @limits.new_diameter
  }
}

// How far either side of its size each wheel may finish.
pub fn Survey.margins(self, jobs: [Job]) -> List<Tolerance> {
  jobs.map(job => if job == :cut { @limits.lathe_tolerance } else { 0 })
}

pub fn Survey.is_scrap(self, wheel: Int) -> Bool { is_scrap(@readings[wheel], @limits) }

// Matching never replaces an axle, so this can be told without the work of planning.
pub fn Survey.replaces(self, axle: Int) -> Bool {
  claim never panics
  claim result == Plan(self).replaced_axles().has(axle)

  0 <= axle < @readings.size / 2 and @own_job(axle * 2) == :replace
}

// What each wheel needs before it's matched to any other.
pub fn Survey.own_jobs(self) -> List<Job> {
  List.filled_by(@readings.size, wheel => @own_job(wheel))
}

fn Survey.own_job(self, wheel: Int) -> Job {
  if @condemned.has(axle_of(wheel)) or @is_scrap(wheel) or @is_scrap(partner_of(wheel)) {
    return :replace
  }

  if worst_fault(@readings[wheel], @limits) is none { :leave } else { :cut }
}

// The same jobs, but with a cut for each wheel that was to be left and is larger than its size.
pub fn Survey.jobs_for(self, jobs: [Job], sizes: [Diameter]) -> List<Job> {
  List.filled_by(@readings.size, wheel => {
    if jobs[wheel] == :leave and sizes[wheel] < @readings[wheel].diameter {
      :cut
    } else {
      jobs[wheel]
    }
  })
}

// The tenths between a wheel's diameter and its target. A wheel that's replaced has no target.
spec fn tenths_lost(plan: Plan, wheel: Int) -> Int {
  if plan.jobs[wheel] == :replace { return 0 }
  plan.survey.readings[wheel].diameter.units - plan.sizes[wheel].units
}

// The diameter that the lathe takes off a wheel.
pub fn Plan.cut(self, wheel: Int) -> Mm {
  claim result.units == tenths_lost(self, wheel)

  // Someone who works from the cut, and not the target, doesn't take a wheel below scrap either.
  claim result == 0
    or 0 < result <= @survey.readings[wheel].diameter - @survey.limits.scrap_diameter

  if @jobs[wheel] == :cut { @survey.readings[wheel].diameter - @sizes[wheel] } else { 0 }
}

pub fn Plan.total_cut(self) -> Mm {
  claim result.units == range_list(0, @jobs.size).sum(wheel => tenths_lost(self, wheel))

  List.filled_by(@jobs.size, wheel => @cut(wheel)).sum()
}

pub fn Plan.wheels_cut(self) -> Int {
  claim result == range_list(0, @jobs.size).count(wheel => tenths_lost(self, wheel) > 0)

  @jobs.count(job => job == :cut)
}

// Each is listed once, from the front.
pub fn Plan.replaced_axles(self) -> List<Int> {
  claim every axle: Int {
    result.has(axle) == (0 <= axle < @jobs.size / 2 and @jobs[axle * 2] == :replace)
  }

  claim every at in 1..result.size { result[at - 1] < result[at] }

  List.filled_by(@jobs.size / 2, axle => axle).filter(axle => @jobs[axle * 2] == :replace)
}
