rule theft
  covers_up_to(insurer, damage, CHF 40'000)
  if stolen(insured(vehicle)) and (locked(vehicle) or located_in(vehicle, garage))
  unless not reports_within(policyholder, theft, 5 day)
