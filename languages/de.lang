# Swiss Standard German
language de
numbers 1_000,5
money 1'000.5
singular one
feature gender m f n
feature case nom acc dat gen in  # `in` is the dative with "in", which can fuse with the article.
feature order main subordinate

# Sentences
pattern statement(outcome) = {outcome main}
pattern rule(outcome, condition) = {outcome main}, wenn {condition subordinate}
pattern exception(condition) = diese Bestimmung gilt nicht, wenn {condition subordinate}
pattern item(condition) = {condition main}
pattern clause(subject, predicates) = {subject nom} {predicates}
pattern definite(noun) = {der} {noun}
pattern and = und
pattern or = oder
pattern all_of
  main = alle folgenden Bedingungen sind erfüllt
  subordinate = alle folgenden Bedingungen erfüllt sind
pattern any_of
  main = mindestens eine der folgenden Bedingungen ist erfüllt
  subordinate = mindestens eine der folgenden Bedingungen erfüllt ist
pattern not_all_of
  main = mindestens eine der folgenden Bedingungen ist nicht erfüllt
  subordinate = mindestens eine der folgenden Bedingungen nicht erfüllt ist
pattern none_of
  main = keine der folgenden Bedingungen ist erfüllt
  subordinate = keine der folgenden Bedingungen erfüllt ist
pattern definition(name, condition) = die Bedingung {name} ist genau dann erfüllt, wenn {condition subordinate}
pattern met(name)
  main = die Bedingung {name} ist erfüllt
  subordinate = die Bedingung {name} erfüllt ist
pattern not_met(name)
  main = die Bedingung {name} ist nicht erfüllt
  subordinate = die Bedingung {name} nicht erfüllt ist
pattern applies(name) = die Bestimmung {name} greift
pattern not_applies(name)
  main = die Bestimmung {name} greift nicht
  subordinate = die Bestimmung {name} nicht greift
pattern full_stop = .
pattern colon = :

word der
  sg m nom = der
  sg m acc = den
  sg n nom|acc = das
  sg m|n dat = dem
  sg m|n gen = des
  sg f nom|acc = die
  sg f dat|gen = der
  pl nom|acc = die
  pl dat = den
  pl gen = der
  sg m|n in = im
  sg f in = in der
  pl in = in den

# Nouns
noun benefit f
  sg = Leistung
  pl = Leistungen
noun building n
  sg nom|acc|dat|in = Gebäude
  sg gen = Gebäudes
  pl nom|acc|gen = Gebäude
  pl dat|in = Gebäuden
noun damage m
  sg nom|acc|dat|in = Schaden
  sg gen = Schadens
  pl = Schäden
noun driver m
  sg nom|acc|dat|in = Lenker
  sg gen = Lenkers
  pl nom|acc|gen = Lenker
  pl dat|in = Lenkern
noun garage f
  sg = Garage
  pl = Garagen
noun hotel n
  sg nom|acc|dat|in = Hotel
  sg gen = Hotels
  pl = Hotels
noun insurer m
  sg nom|acc|dat|in = Versicherer
  sg gen = Versicherers
  pl nom|acc|gen = Versicherer
  pl dat|in = Versicherern
noun key m
  sg nom|acc|dat|in = Schlüssel
  sg gen = Schlüssels
  pl nom|acc|gen = Schlüssel
  pl dat|in = Schlüsseln
noun luggage n
  sg nom|acc|dat|in = Reisegepäck
  sg gen = Reisegepäcks
noun police f
  sg = Polizei
noun policyholder m
  sg nom|acc|dat|in = Versicherungsnehmer
  sg gen = Versicherungsnehmers
  pl nom|acc|gen = Versicherungsnehmer
  pl dat|in = Versicherungsnehmern
noun premium f
  sg = Prämie
  pl = Prämien
noun theft m
  sg nom|acc|dat|in = Diebstahl
  sg gen = Diebstahls
  pl nom|acc|gen = Diebstähle
  pl dat|in = Diebstählen
noun vehicle n
  sg nom|acc|dat|in = Fahrzeug
  sg gen = Fahrzeugs
  pl nom|acc|gen = Fahrzeuge
  pl dat|in = Fahrzeugen
noun window n
  sg nom|acc|dat|in = Fenster
  sg gen = Fensters
  pl nom|acc|gen = Fenster
  pl dat|in = Fenstern

# Phrases
phrase of(head, owner) = {head} {owner gen}
phrase insured(head) = {versichert} {head}
word versichert
  sg nom = versicherte
  sg acc f|n = versicherte
  sg acc m = versicherten
  sg dat|in|gen = versicherten
  pl = versicherten

# Amounts
# An amount has no article to bring its "in", and takes "von" in place of a genitive.
currency CHF(sum)
  nom|acc|dat = CHF_{sum}
  gen = von CHF_{sum}
  in = in CHF_{sum}
unit percent(count)
  nom|acc|dat = {count}_%
  gen = von {count}_%
  in = in {count}_%
unit hour(count) f
  sg nom|acc|dat = {count}_Stunde
  sg gen = von {count}_Stunde
  sg in = in {count}_Stunde
  pl nom|acc|dat = {count}_Stunden
  pl gen = von {count}_Stunden
  pl in = in {count}_Stunden
unit day(count) m
  sg nom|acc|dat = {count}_Tag
  sg gen = von {count}_Tag
  sg in = in {count}_Tag
  pl nom|acc = {count}_Tage
  pl dat = {count}_Tagen
  pl gen = von {count}_Tagen
  pl in = in {count}_Tagen

# Verbs
verb bears_deductible(who, amount)
  positive main = {tragen} einen Selbstbehalt von {amount dat}
  negative main = {tragen} keinen Selbstbehalt von {amount dat}
  positive subordinate = einen Selbstbehalt von {amount dat} {tragen}
  negative subordinate = keinen Selbstbehalt von {amount dat} {tragen}
verb causes_intentionally(who, what)
  positive main = {verursachen} {what acc} absichtlich
  negative main = {verursachen} {what acc} nicht absichtlich
  positive subordinate = {what acc} absichtlich {verursachen}
  negative subordinate = {what acc} nicht absichtlich {verursachen}
verb covers(who, what)
  positive main = {decken} {what acc}
  negative main = {decken} {what acc} nicht
  positive subordinate = {what acc} {decken}
  negative subordinate = {what acc} nicht {decken}
verb covers_up_to(who, what, limit)
  positive main = {decken} {what acc} bis zu {limit dat}
  negative main = {decken} {what acc} nicht bis zu {limit dat}
  positive subordinate = {what acc} bis zu {limit dat} {decken}
  negative subordinate = {what acc} nicht bis zu {limit dat} {decken}
verb exceeds(what, amount)
  positive main = {übersteigen} {amount acc}
  negative main = {übersteigen} {amount acc} nicht
  positive subordinate = {amount acc} {übersteigen}
  negative subordinate = {amount acc} nicht {übersteigen}
verb leaves_open(who, what)
  positive main = {lassen} {what acc} offen
  negative main = {lassen} {what acc} nicht offen
  positive subordinate = {what acc} offen {lassen}
  negative subordinate = {what acc} nicht offen {lassen}
verb located_in(what, place)
  positive main = {sein} {place in}
  negative main = {sein} nicht {place in}
  positive subordinate = {place in} {sein}
  negative subordinate = nicht {place in} {sein}
verb locked(what)
  positive main = {sein} abgeschlossen
  negative main = {sein} nicht abgeschlossen
  positive subordinate = abgeschlossen {sein}
  negative subordinate = nicht abgeschlossen {sein}
verb notifies(who, whom)
  positive main = {benachrichtigen} {whom acc}
  negative main = {benachrichtigen} {whom acc} nicht
  positive subordinate = {whom acc} {benachrichtigen}
  negative subordinate = {whom acc} nicht {benachrichtigen}
verb pays(who, what)
  positive main = {bezahlen} {what acc}
  negative main = {bezahlen} {what acc} nicht
  positive subordinate = {what acc} {bezahlen}
  negative subordinate = {what acc} nicht {bezahlen}
verb reduces_by(who, what, share)
  positive main = {kürzen} {what acc} um {share acc}
  negative main = {kürzen} {what acc} nicht um {share acc}
  positive subordinate = {what acc} um {share acc} {kürzen}
  negative subordinate = {what acc} nicht um {share acc} {kürzen}
verb reports_within(who, what, time)
  positive main = {melden} {what acc} innert {time dat}
  negative main = {melden} {what acc} nicht innert {time dat}
  positive subordinate = {what acc} innert {time dat} {melden}
  negative subordinate = {what acc} nicht innert {time dat} {melden}
verb stolen(what)
  positive main = {wurde} gestohlen
  negative main = {wurde} nicht gestohlen
  positive subordinate = gestohlen {wurde}
  negative subordinate = nicht gestohlen {wurde}
verb unoccupied_over(what, time)
  positive main = {sein} länger als {time acc} unbewohnt
  negative main = {sein} nicht länger als {time acc} unbewohnt
  positive subordinate = länger als {time acc} unbewohnt {sein}
  negative subordinate = nicht länger als {time acc} unbewohnt {sein}

word benachrichtigen
  sg = benachrichtigt
  pl = benachrichtigen
word bezahlen
  sg = bezahlt
  pl = bezahlen
word decken
  sg = deckt
  pl = decken
word kürzen
  sg = kürzt
  pl = kürzen
word lassen
  sg = lässt
  pl = lassen
word melden
  sg = meldet
  pl = melden
word sein
  sg = ist
  pl = sind
word tragen
  sg = trägt
  pl = tragen
word übersteigen
  sg = übersteigt
  pl = übersteigen
word verursachen
  sg = verursacht
  pl = verursachen
word wurde
  sg = wurde
  pl = wurden
