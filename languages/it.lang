# Italian
language it
numbers 1_000,5
money 1'000.5
singular one
feature gender m f
feature case plain di in bare  # "di" and "in" fuse with the article. Only an amount can be `bare`.
feature role main conditional
before vowel a i o u
before vowel_e e è
before consonant b c d f g l m n p q r t v sa se si so su
before cluster s z x y gn pn ps ia ie io iu

# Sentences
pattern statement(outcome) = {outcome main}
pattern rule(outcome, condition) = {outcome main} {condition conditional}
pattern exception(condition) = questa disposizione non si applica {condition conditional}
pattern item(condition) = {condition main}
# Each clause of a condition has its own "se", or a later one could be read as a statement.
pattern clause(subject, predicates)
  main = {subject plain} {predicates}
  conditional = se {subject plain} {predicates}
pattern definite(noun) = {il} {noun}
pattern and
  vowel_e = ed
  vowel|consonant|cluster = e
pattern or = o
pattern all_of
  main = tutte le seguenti condizioni sono soddisfatte
  conditional = se tutte le seguenti condizioni sono soddisfatte
pattern any_of
  main = almeno una delle seguenti condizioni è soddisfatta
  conditional = se almeno una delle seguenti condizioni è soddisfatta
pattern not_all_of
  main = almeno una delle seguenti condizioni non è soddisfatta
  conditional = se almeno una delle seguenti condizioni non è soddisfatta
pattern none_of
  main = nessuna delle seguenti condizioni è soddisfatta
  conditional = se nessuna delle seguenti condizioni è soddisfatta
pattern definition(name, condition) = la condizione {name} è soddisfatta se e solo {condition conditional}
pattern met(name)
  main = la condizione {name} è soddisfatta
  conditional = se la condizione {name} è soddisfatta
pattern not_met(name)
  main = la condizione {name} non è soddisfatta
  conditional = se la condizione {name} non è soddisfatta
pattern applies(name)
  main = la disposizione {name} produce effetto
  conditional = se la disposizione {name} produce effetto
pattern not_applies(name)
  main = la disposizione {name} non produce effetto
  conditional = se la disposizione {name} non produce effetto
pattern full_stop = .
pattern colon = :

word il
  plain sg vowel|vowel_e = l’~
  plain sg m consonant = il
  plain sg m cluster = lo
  plain sg f consonant|cluster = la
  plain pl m consonant = i
  plain pl m vowel|vowel_e|cluster = gli
  plain pl f = le
  di sg vowel|vowel_e = dell’~
  di sg m consonant = del
  di sg m cluster = dello
  di sg f consonant|cluster = della
  di pl m consonant = dei
  di pl m vowel|vowel_e|cluster = degli
  di pl f = delle
  in sg vowel|vowel_e = nell’~
  in sg m consonant = nel
  in sg m cluster = nello
  in sg f consonant|cluster = nella
  in pl m consonant = nei
  in pl m vowel|vowel_e|cluster = negli
  in pl f = nelle

# Nouns
noun benefit f
  sg = prestazione
  pl = prestazioni
noun building m
  sg = stabile
  pl = stabili
noun damage m
  sg = danno
  pl = danni
noun driver m
  sg = conducente
  pl = conducenti
noun garage f
  sg = autorimessa
  pl = autorimesse
noun hotel m
  sg = albergo
  pl = alberghi
noun insurer m
  sg = assicuratore
  pl = assicuratori
noun key f
  sg = chiave
  pl = chiavi
noun luggage m
  sg = bagaglio
  pl = bagagli
noun police f
  sg = polizia
noun policyholder m
  sg = stipulante
  pl = stipulanti
noun premium m
  sg = premio
  pl = premi
noun theft m
  sg = furto
  pl = furti
noun vehicle m
  sg = veicolo
  pl = veicoli
noun window f
  sg = finestra
  pl = finestre

# Phrases
phrase of(head, owner) = {head} {owner di}
phrase insured(head) = {head} {assicurato}
word assicurato
  sg m = assicurato
  sg f = assicurata
  pl m = assicurati
  pl f = assicurate

# Amounts
# An amount has no article to bring its "di" or "in".
currency CHF(sum)
  plain|bare = CHF_{sum}
  di = di CHF_{sum}
  in = in CHF_{sum}
unit percent(count)
  plain|bare = {count}%
  di = di {count}%
  in = in {count}%
unit hour(count) f
  sg plain|bare = {count}_ora
  sg di = di {count}_ora
  sg in = in {count}_ora
  pl plain|bare = {count}_ore
  pl di = di {count}_ore
  pl in = in {count}_ore
unit day(count) m
  sg plain|bare = {count}_giorno
  sg di = di {count}_giorno
  sg in = in {count}_giorno
  pl plain|bare = {count}_giorni
  pl di = di {count}_giorni
  pl in = in {count}_giorni

# Verbs
verb bears_deductible(who, amount)
  positive = {assumere} una franchigia di {amount bare}
  negative = non {assumere} una franchigia di {amount bare}
verb causes_intentionally(who, what)
  positive = {causare} intenzionalmente {what plain}
  negative = non {causare} intenzionalmente {what plain}
verb covers(who, what)
  positive = {coprire} {what plain}
  negative = non {coprire} {what plain}
verb covers_up_to(who, what, limit)
  positive = {coprire} {what plain} fino a {limit bare}
  negative = non {coprire} {what plain} fino a {limit bare}
verb exceeds(what, amount)
  positive = {superare} {amount bare}
  negative = non {superare} {amount bare}
verb leaves_open(who, what)
  positive = {lasciare} {aperto @what} {what plain}
  negative = non {lasciare} {aperto @what} {what plain}
verb located_in(what, place)
  positive = {essere} {place in}
  negative = non {essere} {place in}
verb locked(what)
  positive = {essere} {chiuso} a chiave
  negative = non {essere} {chiuso} a chiave
verb notifies(who, whom)
  positive = {avvisare} {whom plain}
  negative = non {avvisare} {whom plain}
verb pays(who, what)
  positive = {pagare} {what plain}
  negative = non {pagare} {what plain}
verb reduces_by(who, what, share)
  positive = {ridurre} {what plain} in misura pari a {share bare}
  negative = non {ridurre} {what plain} in misura pari a {share bare}
verb reports_within(who, what, time)
  positive = {notificare} {what plain} entro {time bare}
  negative = non {notificare} {what plain} entro {time bare}
verb stolen(what)
  positive = {essere} {stato} {rubato}
  negative = non {essere} {stato} {rubato}
verb unoccupied_over(what, time)
  positive = {essere} {disabitato} per più di {time bare}
  negative = non {essere} {disabitato} per più di {time bare}

word assumere
  sg = assume
  pl = assumono
word avvisare
  sg = avvisa
  pl = avvisano
word causare
  sg = causa
  pl = causano
word coprire
  sg = copre
  pl = coprono
word essere
  sg = è
  pl = sono
word lasciare
  sg = lascia
  pl = lasciano
word notificare
  sg = notifica
  pl = notificano
word pagare
  sg = paga
  pl = pagano
word ridurre
  sg = riduce
  pl = riducono
word superare
  sg = supera
  pl = superano
word aperto
  sg m = aperto
  sg f = aperta
  pl m = aperti
  pl f = aperte
word chiuso
  sg m = chiuso
  sg f = chiusa
  pl m = chiusi
  pl f = chiuse
word disabitato
  sg m = disabitato
  sg f = disabitata
  pl m = disabitati
  pl f = disabitate
word rubato
  sg m = rubato
  sg f = rubata
  pl m = rubati
  pl f = rubate
word stato
  sg m = stato
  sg f = stata
  pl m = stati
  pl f = state
