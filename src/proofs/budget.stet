// A lemma for proved.stet. It can't go there, since it needs a Budget's internal methods.
part of budget

// Until a reservation begins, changing it gives each day the light that canceling it and reserving
// again would, which is what a try weighs.
pub proof fn change_weighs_like_rebooking(
  budget: Budget,
  label: Str,
  chosen: Lighting,
  today: Date,
) {
  spec now = today.day_number()
  spec rest = budget.after_canceling(label, today)

  require budget.first_unlit <= today.day_number() <= chosen.period.first
  require any entry in budget.entries {
    entry.label == label and entry.lighting.period.first >= today.day_number()
  }

  claim budget.can_change(label, chosen, now)
  claim budget.change_fits(label, chosen, now) == rest.has_room_for(chosen)

  spec at = budget.entries.find_where(entry => entry.label == label) else 0
  spec all = budget.lightings()
  spec changed = budget.lightings_with(label, chosen)
  spec rebooked = rest.lightings() + [chosen]
  prove changed == all[..at] + [chosen] + all[at + 1..]
  prove every day: Int {
    light_on(changed, day)
      == light_on(all, day) - light_from(all[at], day) + light_from(chosen, day)
  }

  prove every day: Int { light_on(changed, day) == light_on(rebooked, day) }
}
