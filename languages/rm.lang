# Romansh, in its standard form, Rumantsch Grischun
language rm
numbers 1_000,5
money 1'000.5
singular one
feature gender m f
feature case plain da bare  # "da" fuses with the article. Only an amount can be `bare`.
feature role main conditional
before vowel a e è i o u hotel
before consonant b c d f g j l m n p q r s t v z

# Sentences
pattern statement(outcome) = {outcome main}
pattern rule(outcome, condition) = {outcome main}, {condition conditional}
pattern exception(condition) = questa disposiziun na vala betg, {condition conditional}
pattern item(condition) = {condition main}
# Each clause of a condition has its own "sche", or a later one could be read as a statement.
pattern clause(subject, predicates)
  main = {subject plain} {predicates}
  conditional = {sche} {subject plain} {predicates}
pattern definite(noun) = {il} {noun}
pattern and
  vowel = ed
  consonant = e
pattern or = u
pattern all_of
  main = tut las suandantas cundiziuns èn ademplidas
  conditional = {sche} tut las suandantas cundiziuns èn ademplidas
pattern any_of
  main = almain ina da las suandantas cundiziuns è ademplida
  conditional = {sche} almain ina da las suandantas cundiziuns è ademplida
pattern not_all_of
  main = almain ina da las suandantas cundiziuns n’è betg ademplida
  conditional = {sche} almain ina da las suandantas cundiziuns n’è betg ademplida
pattern none_of
  main = nagina da las suandantas cundiziuns n’è ademplida
  conditional = {sche} nagina da las suandantas cundiziuns n’è ademplida
pattern definition(name, condition) = la cundiziun {name} è ademplida precis lura, {condition conditional}
pattern met(name)
  main = la cundiziun {name} è ademplida
  conditional = {sche} la cundiziun {name} è ademplida
pattern not_met(name)
  main = la cundiziun {name} n’è betg ademplida
  conditional = {sche} la cundiziun {name} n’è betg ademplida
pattern applies(name)
  main = la disposiziun {name} ha effect
  conditional = {sche} la disposiziun {name} ha effect
pattern not_applies(name)
  main = la disposiziun {name} n’ha betg effect
  conditional = {sche} la disposiziun {name} n’ha betg effect
pattern full_stop = .
pattern colon = :

word il
  plain sg vowel = l’~
  plain sg m consonant = il
  plain sg f consonant = la
  plain pl m = ils
  plain pl f = las
  da sg vowel = da l’~
  da sg m consonant = dal
  da sg f consonant = da la
  da pl m = dals
  da pl f = da las
word na
  vowel = n’~
  consonant = na
word sche
  vowel = sch’~
  consonant = sche

# Nouns
noun benefit f
  sg = prestaziun
  pl = prestaziuns
noun building m
  sg = edifizi
  pl = edifizis
noun damage m
  sg = donn
  pl = donns
noun driver m
  sg = manischunz
  pl = manischunzs
noun garage f
  sg = garascha
  pl = garaschas
noun hotel m
  sg = hotel
  pl = hotels
noun insurer m
  sg = assicurader
  pl = assicuraders
noun key f
  sg = clav
  pl = clavs
noun luggage f
  sg = bagascha
noun police f
  sg = polizia
noun policyholder m
  sg = prendider d’assicuranza
  pl = prendiders d’assicuranza
noun premium f
  sg = premia
  pl = premias
noun theft m
  sg = enguladitsch
  pl = enguladitschs
noun vehicle m
  sg = vehichel
  pl = vehichels
noun window f
  sg = fanestra
  pl = fanestras

# Phrases
phrase of(head, owner) = {head} {owner da}
phrase insured(head) = {head} {assicurà}
word assicurà
  sg m = assicurà
  sg f = assicurada
  pl m = assicurads
  pl f = assicuradas

# Amounts
# An amount has no article to bring its "da".
currency CHF(sum)
  plain|bare = CHF_{sum}
  da = da CHF_{sum}
unit percent(count)
  plain|bare = {count}_%
  da = da {count}_%
unit hour(count) f
  sg plain|bare = {count}_ura
  sg da = da {count}_ura
  pl plain|bare = {count}_uras
  pl da = da {count}_uras
unit day(count) m
  sg plain|bare = {count}_di
  sg da = da {count}_di
  pl plain|bare = {count}_dis
  pl da = da {count}_dis

# Verbs
verb bears_deductible(who, amount)
  positive = {purtar} ina resalva persunala da {amount bare}
  negative = {na} {purtar} betg ina resalva persunala da {amount bare}
verb causes_intentionally(who, what)
  positive = {chaschunar} intenziunadamain {what plain}
  negative = {na} {chaschunar} betg intenziunadamain {what plain}
verb covers(who, what)
  positive = {cuvrir} {what plain}
  negative = {na} {cuvrir} betg {what plain}
verb covers_up_to(who, what, limit)
  positive = {cuvrir} {what plain} fin a {limit bare}
  negative = {na} {cuvrir} betg {what plain} fin a {limit bare}
verb exceeds(what, amount)
  positive = {surpassar} {amount bare}
  negative = {na} {surpassar} betg {amount bare}
verb leaves_open(who, what)
  positive = {laschar} {avert @what} {what plain}
  negative = {na} {laschar} betg {avert @what} {what plain}
verb located_in(what, place)
  positive = {esser} en {place plain}
  negative = {na} {esser} betg en {place plain}
verb locked(what)
  positive = {esser} {serrà} cun la clav
  negative = {na} {esser} betg {serrà} cun la clav
verb notifies(who, whom)
  positive = {infurmar} {whom plain}
  negative = {na} {infurmar} betg {whom plain}
verb pays(who, what)
  positive = {pajar} {what plain}
  negative = {na} {pajar} betg {what plain}
verb reduces_by(who, what, share)
  positive = {reducir} {what plain} per {share bare}
  negative = {na} {reducir} betg {what plain} per {share bare}
verb reports_within(who, what, time)
  positive = {annunziar} {what plain} entaifer {time bare}
  negative = {na} {annunziar} betg {what plain} entaifer {time bare}
verb stolen(what)
  positive = {esser} {vegnì} {engulà}
  negative = {na} {esser} betg {vegnì} {engulà}
verb unoccupied_over(what, time)
  positive = {esser} {nunabità} durant dapli che {time bare}
  negative = {na} {esser} betg {nunabità} durant dapli che {time bare}

word annunziar
  sg = annunzia
  pl = annunzian
word chaschunar
  sg = chaschuna
  pl = chaschunan
word cuvrir
  sg = cuvra
  pl = cuvran
word esser
  sg = è
  pl = èn
word infurmar
  sg = infurmescha
  pl = infurmeschan
word laschar
  sg = lascha
  pl = laschan
word pajar
  sg = paja
  pl = pajan
word purtar
  sg = porta
  pl = portan
word reducir
  sg = reducescha
  pl = reduceschan
word surpassar
  sg = surpassa
  pl = surpassan
word avert
  sg m = avert
  sg f = averta
  pl m = averts
  pl f = avertas
word engulà
  sg m = engulà
  sg f = engulada
  pl m = engulads
  pl f = enguladas
word nunabità
  sg m = nunabità
  sg f = nunabitada
  pl m = nunabitads
  pl f = nunabitadas
word serrà
  sg m = serrà
  sg f = serrada
  pl m = serrads
  pl f = serradas
word vegnì
  sg m = vegnì
  sg f = vegnida
  pl m = vegnids
  pl f = vegnidas
