// Filling in sheets and signing them, for other tests to share.
import ./limits { Limits }
import ./reading { Diameter }
import ./sheet { Sheet }
import ./surveys { day, sound_survey }
import ./tram { Tram }

// A sheet whose wheels have these diameters and no faults.
pub fn sound_sheet(diameters: [Diameter], condemned: List<Int> = []) -> Sheet {
  Sheet { ..Sheet.from_readings(sound_survey(diameters).readings), condemned }
}

// The same sheet with every reading vouched for, so that no question stands in the way.
pub fn vouched_for(take sheet: Sheet) -> Sheet {
  for field in sheet.fields() { sheet.recheck(field) }
  sheet
}

// It opens a new sheet unless one is open already, which may be a correction.
pub fn fill_sheet(edit tram: Tram, written: Sheet) {
  tram.open_sheet()
  tram.update_sheet(written)
}

pub fn sign_sheet(
  edit tram: Tram,
  written: Sheet,
  fitter: Str = "Ana",
  on_day: Str = "2027-01-01",
  limits: Limits? = Limits {},
) {
  fill_sheet(edit tram, written)
  tram.sign(fitter, day(on_day), limits, reason: "A slip")
}
