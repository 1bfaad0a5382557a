// The depot's limits. The defaults suit a typical low-floor tram, and aren't from any standard.
import json { Json }
import ./reading { Diameter, Flange, Flat, Mm }

pub type Allowance = Mm where 0 <= it <= 100
pub type Tolerance = Mm where 0 <= it <= 5
pub type LeastCut = Mm where 0 <= it <= 20

pub data Limits {
  // The most that two wheels' diameters may differ, by how closely the wheels are joined.
  axle: Allowance = 1,
  bogie: Allowance = 4,
  tram: Allowance = 12,

  new_diameter: Diameter = 660,
  scrap_diameter: Diameter = 580,

  longest_flat: Flat = 25,
  thinnest_flange: Flange = 18,
  restored_flange: Flange = 21,

  // The diameter that the lathe takes off to thicken a flange by one millimeter.
  flange_cost: Allowance = 2.5,

  // A reading is questioned if it has moved further since the last visit than these explain.
  gauge_error: Allowance = 0.5,
  monthly_tread_wear: Allowance = 1.5,
  monthly_flange_wear: Allowance = 0.5,

  // How far either side of its target a cut wheel may finish, and the least that a cut takes off.
  lathe_tolerance: Tolerance = 0,
  least_cut: LeastCut = 0,
}
  where axle <= bogie <= tram
    and scrap_diameter < new_diameter
    and thinnest_flange <= restored_flange
    and flange_cost > 0
    and lathe_tolerance * 2 <= axle

Limits is Json
