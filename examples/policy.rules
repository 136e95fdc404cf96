# Sample rules, which between them use every part of the format.

rule A1-deductible
  bears_deductible(policyholder, CHF 200.50)

rule A2-burglary
  covers(insurer, plural damage)
  if reports_within(policyholder, theft, 48 hour) and notifies(policyholder, police)
  unless leaves_open(policyholder, of(plural window, insured(building)))
  unless unoccupied_over(building, 30 day) and not locked(building)

rule A3-late-notice
  reduces_by(insurer, benefit, 12.5 percent)
  if not reports_within(driver, damage, 1 day) or not notifies(driver, police)

rule A4-luggage
  covers_up_to(insurer, of(theft, luggage), CHF 2'500)
  if pays(policyholder, plural premium)
    and (located_in(luggage, hotel) or (located_in(luggage, vehicle) and locked(vehicle)))

rule A5-exclusion
  not covers(insurer, insured(plural vehicle))
  if causes_intentionally(plural driver, damage)
    or not (locked(garage) and not stolen(plural key))
  unless not (exceeds(damage, CHF 1'000) or unoccupied_over(building, 1.5 day))

define G1
  if causes_intentionally(driver, damage) or not @premium_paid
  excludes A6-other-luggage

define premium_paid
  if pays(policyholder, premium)

rule A6-other-luggage
  covers_up_to(insurer, of(theft, luggage), CHF 500)
  if not @A4-luggage
  unless @A5-exclusion
