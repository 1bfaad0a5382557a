test "whatever is typed, it's refused or else changes just those settings" (
  edits: List<(Setting, i16)>,
) {
  typed = Map.of(edits, ((setting, tenths)) => (setting, "{Mm.units(tenths)}"))
  limits = revise(Limits {}, typed) catch _ { return }
  for setting in Setting.all {
    expect "{setting.in_limits(limits)}"
      == (typed.get(setting) else "{setting.in_limits(Limits {})}")
  }
}

test "each setting can be changed" {
  setting = Setting.all[each(0..14)]
  raised = setting.in_limits(Limits {}) + 0.1
  expect setting.in_limits(revise_one(setting, "{raised}")) == raised
}

test "limits that contradict each other are refused" {
  expect revise_one(:axle, "4.1") fails Problem { setting: :bogie, .. }
  expect revise_one(:tram, "3.9") fails Problem { setting: :tram, .. }
  expect revise_one(:new_diameter, "580") fails Problem { setting: :scrap_diameter, .. }
  expect revise_one(:thinnest_flange, "21.1") fails Problem { setting: :restored_flange, .. }
  expect revise_one(:flange_cost, each("0", "")) fails Problem { setting: :flange_cost, .. }
}

test "the lathe's limits are refused outside their ranges" {
  wide = Limits { axle: 12, bogie: 12 }
  (setting, most) = each((Setting.lathe_tolerance, Mm(5)), (Setting.least_cut, Mm(20)))
  expect setting.in_limits(revise(wide, Map.of([setting], key => (key, "{most}")))) == most
  expect revise(wide, Map.of([setting], key => (key, "{most + 0.1}"))) fails Problem { .. }
}

fn revise_one(setting: Setting, text: Text) -> Limits {
  revise(Limits {}, Map.of([setting], key => (key, text)))
}
