# French
language fr
numbers 1_000,5
money 1'000.5
singular below_two
feature gender m f
feature case plain de bare  # "de" fuses with the article. Only an amount can be `bare`.
feature role main conditional

# There's no plain "h" here, so each such word has to be listed: "l’hôtel", but "le hangar".
before vowel a à â e é è ê i î o ô œ u hôtel
before consonant b c ç d f g j k l m n p q r s t v w x z hangar

# Sentences
pattern statement(outcome) = {outcome main}
pattern rule(outcome, condition) = {outcome main} {condition conditional}
pattern exception(condition) = cette disposition ne s’applique pas {condition conditional}
pattern item(condition) = {condition main}
# Each clause of a condition has its own "si", or a later one could be read as a statement.
pattern clause(subject, predicates)
  main = {subject plain} {predicates}
  conditional = si {subject plain} {predicates}
pattern definite(noun) = {le} {noun}
pattern and = et
pattern or = ou
pattern all_of
  main = toutes les conditions suivantes sont remplies
  conditional = si toutes les conditions suivantes sont remplies
pattern any_of
  main = au moins une des conditions suivantes est remplie
  conditional = si au moins une des conditions suivantes est remplie
pattern not_all_of
  main = au moins une des conditions suivantes n’est pas remplie
  conditional = si au moins une des conditions suivantes n’est pas remplie
pattern none_of
  main = aucune des conditions suivantes n’est remplie
  conditional = si aucune des conditions suivantes n’est remplie
pattern definition(name, condition) = la condition {name} est remplie si et seulement {condition conditional}
pattern met(name)
  main = la condition {name} est remplie
  conditional = si la condition {name} est remplie
pattern not_met(name)
  main = la condition {name} n’est pas remplie
  conditional = si la condition {name} n’est pas remplie
pattern applies(name)
  main = la disposition {name} produit son effet
  conditional = si la disposition {name} produit son effet
pattern not_applies(name)
  main = la disposition {name} ne produit pas son effet
  conditional = si la disposition {name} ne produit pas son effet
pattern full_stop = .
pattern colon = _:

word le
  plain sg vowel = l’~
  plain sg m consonant = le
  plain sg f consonant = la
  plain pl = les
  de sg vowel = de l’~
  de sg m consonant = du
  de sg f consonant = de la
  de pl = des
word ne
  vowel = n’~
  consonant = ne

# Nouns
noun benefit f
  sg = prestation
  pl = prestations
noun building m
  sg = bâtiment
  pl = bâtiments
noun damage m
  sg = dommage
  pl = dommages
noun driver m
  sg = conducteur
  pl = conducteurs
noun garage m
  sg = garage
  pl = garages
noun hotel m
  sg = hôtel
  pl = hôtels
noun insurer m
  sg = assureur
  pl = assureurs
noun key f
  sg = clé
  pl = clés
noun luggage m pl
  pl = bagages
noun police f
  sg = police
noun policyholder m
  sg = preneur d’assurance
  pl = preneurs d’assurance
noun premium f
  sg = prime
  pl = primes
noun theft m
  sg = vol
  pl = vols
noun vehicle m
  sg = véhicule
  pl = véhicules
noun window f
  sg = fenêtre
  pl = fenêtres

# Phrases
phrase of(head, owner) = {head} {owner de}
phrase insured(head) = {head} {assuré}
word assuré
  sg m = assuré
  sg f = assurée
  pl m = assurés
  pl f = assurées

# Amounts
# An amount has no article to bring its "de".
currency CHF(sum)
  plain|bare = CHF_{sum}
  de = de CHF_{sum}
unit percent(count)
  plain|bare = {count}_%
  de = de {count}_%
unit hour(count) f
  sg plain|bare = {count}_heure
  sg de = de {count}_heure
  pl plain|bare = {count}_heures
  pl de = de {count}_heures
unit day(count) m
  sg plain|bare = {count}_jour
  sg de = de {count}_jour
  pl plain|bare = {count}_jours
  pl de = de {count}_jours

# Verbs
verb bears_deductible(who, amount)
  positive = {supporter} une franchise de {amount bare}
  negative = {ne} {supporter} pas de franchise de {amount bare}
verb causes_intentionally(who, what)
  positive = {causer} intentionnellement {what plain}
  negative = {ne} {causer} pas intentionnellement {what plain}
verb covers(who, what)
  positive = {couvrir} {what plain}
  negative = {ne} {couvrir} pas {what plain}
verb covers_up_to(who, what, limit)
  positive = {couvrir} {what plain} jusqu’à concurrence de {limit bare}
  negative = {ne} {couvrir} pas {what plain} jusqu’à concurrence de {limit bare}
verb exceeds(what, amount)
  positive = {dépasser} {amount bare}
  negative = {ne} {dépasser} pas {amount bare}
verb leaves_open(who, what)
  positive = {laisser} {what plain} {ouvert @what}
  negative = {ne} {laisser} pas {what plain} {ouvert @what}
verb located_in(what, place)
  positive = {être} dans {place plain}
  negative = {ne} {être} pas dans {place plain}
verb locked(what)
  positive = {être} {fermé} à clé
  negative = {ne} {être} pas {fermé} à clé
verb notifies(who, whom)
  positive = {aviser} {whom plain}
  negative = {ne} {aviser} pas {whom plain}
verb pays(who, what)
  positive = {payer} {what plain}
  negative = {ne} {payer} pas {what plain}
verb reduces_by(who, what, share)
  positive = {réduire} de {share bare} {what plain}
  negative = {ne} {réduire} pas de {share bare} {what plain}
verb reports_within(who, what, time)
  positive = {annoncer} {what plain} dans un délai de {time bare}
  negative = {ne} {annoncer} pas {what plain} dans un délai de {time bare}
verb stolen(what)
  positive = {avoir} été {volé}
  negative = {ne} {avoir} pas été {volé}
verb unoccupied_over(what, time)
  positive = {être} {inhabité} pendant plus de {time bare}
  negative = {ne} {être} pas {inhabité} pendant plus de {time bare}

word annoncer
  sg = annonce
  pl = annoncent
word aviser
  sg = avise
  pl = avisent
word avoir
  sg = a
  pl = ont
word causer
  sg = cause
  pl = causent
word couvrir
  sg = couvre
  pl = couvrent
word dépasser
  sg = dépasse
  pl = dépassent
word être
  sg = est
  pl = sont
word laisser
  sg = laisse
  pl = laissent
word payer
  sg = paie
  pl = paient
word réduire
  sg = réduit
  pl = réduisent
word supporter
  sg = supporte
  pl = supportent
word fermé
  sg m = fermé
  sg f = fermée
  pl m = fermés
  pl f = fermées
word inhabité
  sg m = inhabité
  sg f = inhabitée
  pl m = inhabités
  pl f = inhabitées
word ouvert
  sg m = ouvert
  sg f = ouverte
  pl m = ouverts
  pl f = ouvertes
word volé
  sg m = volé
  sg f = volée
  pl m = volés
  pl f = volées
