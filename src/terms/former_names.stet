// Other projects' claims may still use these names. Don't use them here.
part of budget

pub spec fn Budget.remembers(self, before: Budget, now: Int) -> Bool {
  @loses_no_past_light(before, now)
}

pub spec fn Budget.keeps_past(self, before: Budget, now: Int) -> Bool {
  @keeps_past_totals(before, now)
}

pub spec fn Budget.keeps_past_lights(self, before: Budget, now: Int) -> Bool {
  @keeps_past_lux_and_hours(before, now)
}
