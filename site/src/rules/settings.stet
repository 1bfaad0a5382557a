// Reads the depot's limits from what's typed in their form.
import ./limits { Limits }
import ./measure { read_length }
import ./reading { Mm }

pub table Setting     | label: Str                 | least: Mm | most: Mm {
  axle                | "On one axle"              | 0         | 100
  bogie               | "On one bogie"             | 0         | 100
  tram                | "On the whole tram"        | 0         | 100
  new_diameter        | "New diameter"             | 200       | 1200
  scrap_diameter      | "Scrap size"               | 200       | 1200
  longest_flat        | "Longest flat"             | 0         | 200
  thinnest_flange     | "Thinnest flange"          | 0         | 50
  restored_flange     | "Restored flange"          | 0         | 50
  flange_cost         | "Cut per mm of flange"     | 0.1       | 100
  gauge_error         | "Gauge error"              | 0         | 100
  monthly_tread_wear  | "Diameter lost in a month" | 0         | 100
  monthly_flange_wear | "Flange lost in a month"   | 0         | 100
  lathe_tolerance     | "Lathe tolerance"          | 0         | 5
  least_cut           | "Least cut"                | 0         | 20
}

pub data Problem { setting: Setting, message: Text }

pub fn Setting.in_limits(self, limits: Limits) -> Mm {
  match self {
    :axle => limits.axle
    :bogie => limits.bogie
    :tram => limits.tram
    :new_diameter => limits.new_diameter
    :scrap_diameter => limits.scrap_diameter
    :longest_flat => limits.longest_flat
    :thinnest_flange => limits.thinnest_flange
    :restored_flange => limits.restored_flange
    :flange_cost => limits.flange_cost
    :gauge_error => limits.gauge_error
    :monthly_tread_wear => limits.monthly_tread_wear
    :monthly_flange_wear => limits.monthly_flange_wear
    :lathe_tolerance => limits.lathe_tolerance
    :least_cut => limits.least_cut
  }
}

// A setting that isn't in `typed` keeps its present value.
pub fn revise(present: Limits, typed: Map<Setting, Text>) -> Limits fails Problem {
  revision = Revision { present, typed }
  revision.check()
  Limits {
    axle: revision.value(:axle),
    bogie: revision.value(:bogie),
    tram: revision.value(:tram),
    new_diameter: revision.value(:new_diameter),
    scrap_diameter: revision.value(:scrap_diameter),
    longest_flat: revision.value(:longest_flat),
    thinnest_flange: revision.value(:thinnest_flange),
    restored_flange: revision.value(:restored_flange),
    flange_cost: revision.value(:flange_cost),
    gauge_error: revision.value(:gauge_error),
    monthly_tread_wear: revision.value(:monthly_tread_wear),
    monthly_flange_wear: revision.value(:monthly_flange_wear),
    lathe_tolerance: revision.value(:lathe_tolerance),
    least_cut: revision.value(:least_cut),
  }
}

type Revision { present: Limits, typed: Map<Setting, Text> }

fn Revision.value(self, setting: Setting) -> Mm {
  text = @typed.get(setting) else return setting.in_limits(@present)
  if read_length(text) is some(value) and setting.least <= value <= setting.most { return value }
  fail Problem {
    setting,
    message: "Enter {setting.least} to {setting.most}, with one decimal at most.",
  }
}

fn Revision.check(self) {
  if @value(:bogie) < @value(:axle) {
    fail Problem { setting: :bogie, message: "This can't be tighter than the axle's limit." }
  }

  if @value(:tram) < @value(:bogie) {
    fail Problem { setting: :tram, message: "This can't be tighter than the bogie's limit." }
  }

  if @value(:scrap_diameter) >= @value(:new_diameter) {
    fail Problem { setting: :scrap_diameter, message: "This has to be less than the new diameter." }
  }

  if @value(:restored_flange) < @value(:thinnest_flange) {
    fail Problem { setting: :restored_flange, message: "This can't be less than the thinnest." }
  }

  // Two wheels of one axle may finish at opposite ends of their windows.
  if @value(:lathe_tolerance) * 2 > @value(:axle) {
    fail Problem {
      setting: :lathe_tolerance,
      message: "This can't be more than half the axle's limit.",
    }
  }
}
