== A1-deductible ==

de  Der Versicherungsnehmer trägt einen Selbstbehalt von CHF 200.50.

fr  Le preneur d’assurance supporte une franchise de CHF 200.50.

it  Lo stipulante assume una franchigia di CHF 200.50.

rm  Il prendider d’assicuranza porta ina resalva persunala da CHF 200.50.

== A2-burglary ==

de  Der Versicherer deckt die Schäden, wenn der Versicherungsnehmer den Diebstahl innert 48 Stunden meldet und der Versicherungsnehmer die Polizei benachrichtigt.
    Diese Bestimmung gilt nicht, wenn der Versicherungsnehmer die Fenster des versicherten Gebäudes offen lässt.
    Diese Bestimmung gilt nicht, wenn das Gebäude länger als 30 Tage unbewohnt ist und das Gebäude nicht abgeschlossen ist.

fr  L’assureur couvre les dommages si le preneur d’assurance annonce le vol dans un délai de 48 heures et si le preneur d’assurance avise la police.
    Cette disposition ne s’applique pas si le preneur d’assurance laisse les fenêtres du bâtiment assuré ouvertes.
    Cette disposition ne s’applique pas si le bâtiment est inhabité pendant plus de 30 jours et si le bâtiment n’est pas fermé à clé.

it  L’assicuratore copre i danni se lo stipulante notifica il furto entro 48 ore e se lo stipulante avvisa la polizia.
    Questa disposizione non si applica se lo stipulante lascia aperte le finestre dello stabile assicurato.
    Questa disposizione non si applica se lo stabile è disabitato per più di 30 giorni e se lo stabile non è chiuso a chiave.

rm  L’assicurader cuvra ils donns, sch’il prendider d’assicuranza annunzia l’enguladitsch entaifer 48 uras e sch’il prendider d’assicuranza infurmescha la polizia.
    Questa disposiziun na vala betg, sch’il prendider d’assicuranza lascha avertas las fanestras da l’edifizi assicurà.
    Questa disposiziun na vala betg, sche l’edifizi è nunabità durant dapli che 30 dis e sche l’edifizi n’è betg serrà cun la clav.

== A3-late-notice ==

de  Der Versicherer kürzt die Leistung um 12,5 %, wenn der Lenker den Schaden nicht innert 1 Tag meldet oder der Lenker die Polizei nicht benachrichtigt.

fr  L’assureur réduit de 12,5 % la prestation si le conducteur n’annonce pas le dommage dans un délai de 1 jour ou si le conducteur n’avise pas la police.

it  L’assicuratore riduce la prestazione in misura pari a 12,5% se il conducente non notifica il danno entro 1 giorno o se il conducente non avvisa la polizia.

rm  L’assicurader reducescha la prestaziun per 12,5 %, sch’il manischunz n’annunzia betg il donn entaifer 1 di u sch’il manischunz n’infurmescha betg la polizia.

== A4-luggage ==

de  Der Versicherer deckt den Diebstahl des Reisegepäcks bis zu CHF 2'500, wenn alle folgenden Bedingungen erfüllt sind:
      1. Der Versicherungsnehmer bezahlt die Prämien.
      2. Mindestens eine der folgenden Bedingungen ist erfüllt:
        2.1. Das Reisegepäck ist im Hotel.
        2.2. Das Reisegepäck ist im Fahrzeug und das Fahrzeug ist abgeschlossen.

fr  L’assureur couvre le vol des bagages jusqu’à concurrence de CHF 2'500 si toutes les conditions suivantes sont remplies :
      1. Le preneur d’assurance paie les primes.
      2. Au moins une des conditions suivantes est remplie :
        2.1. Les bagages sont dans l’hôtel.
        2.2. Les bagages sont dans le véhicule et le véhicule est fermé à clé.

it  L’assicuratore copre il furto del bagaglio fino a CHF 2'500 se tutte le seguenti condizioni sono soddisfatte:
      1. Lo stipulante paga i premi.
      2. Almeno una delle seguenti condizioni è soddisfatta:
        2.1. Il bagaglio è nell’albergo.
        2.2. Il bagaglio è nel veicolo e il veicolo è chiuso a chiave.

rm  L’assicurader cuvra l’enguladitsch da la bagascha fin a CHF 2'500, sche tut las suandantas cundiziuns èn ademplidas:
      1. Il prendider d’assicuranza paja las premias.
      2. Almain ina da las suandantas cundiziuns è ademplida:
        2.1. La bagascha è en l’hotel.
        2.2. La bagascha è en il vehichel ed il vehichel è serrà cun la clav.

== A5-exclusion ==

de  Der Versicherer deckt die versicherten Fahrzeuge nicht, wenn mindestens eine der folgenden Bedingungen erfüllt ist:
      1. Die Lenker verursachen den Schaden absichtlich.
      2. Mindestens eine der folgenden Bedingungen ist nicht erfüllt:
        2.1. Die Garage ist abgeschlossen.
        2.2. Die Schlüssel wurden nicht gestohlen.
    Diese Bestimmung gilt nicht, wenn keine der folgenden Bedingungen erfüllt ist:
      1. Der Schaden übersteigt CHF 1'000.
      2. Das Gebäude ist länger als 1,5 Tage unbewohnt.

fr  L’assureur ne couvre pas les véhicules assurés si au moins une des conditions suivantes est remplie :
      1. Les conducteurs causent intentionnellement le dommage.
      2. Au moins une des conditions suivantes n’est pas remplie :
        2.1. Le garage est fermé à clé.
        2.2. Les clés n’ont pas été volées.
    Cette disposition ne s’applique pas si aucune des conditions suivantes n’est remplie :
      1. Le dommage dépasse CHF 1'000.
      2. Le bâtiment est inhabité pendant plus de 1,5 jour.

it  L’assicuratore non copre i veicoli assicurati se almeno una delle seguenti condizioni è soddisfatta:
      1. I conducenti causano intenzionalmente il danno.
      2. Almeno una delle seguenti condizioni non è soddisfatta:
        2.1. L’autorimessa è chiusa a chiave.
        2.2. Le chiavi non sono state rubate.
    Questa disposizione non si applica se nessuna delle seguenti condizioni è soddisfatta:
      1. Il danno supera CHF 1'000.
      2. Lo stabile è disabitato per più di 1,5 giorni.

rm  L’assicurader na cuvra betg ils vehichels assicurads, sch’almain ina da las suandantas cundiziuns è ademplida:
      1. Ils manischunzs chaschunan intenziunadamain il donn.
      2. Almain ina da las suandantas cundiziuns n’è betg ademplida:
        2.1. La garascha è serrada cun la clav.
        2.2. Las clavs n’èn betg vegnidas enguladas.
    Questa disposiziun na vala betg, sche nagina da las suandantas cundiziuns n’è ademplida:
      1. Il donn surpassa CHF 1'000.
      2. L’edifizi è nunabità durant dapli che 1,5 dis.

== G1 ==

de  Die Bedingung G1 ist genau dann erfüllt, wenn der Lenker den Schaden absichtlich verursacht oder die Bedingung premium_paid nicht erfüllt ist.

fr  La condition G1 est remplie si et seulement si le conducteur cause intentionnellement le dommage ou si la condition premium_paid n’est pas remplie.

it  La condizione G1 è soddisfatta se e solo se il conducente causa intenzionalmente il danno o se la condizione premium_paid non è soddisfatta.

rm  La cundiziun G1 è ademplida precis lura, sch’il manischunz chaschuna intenziunadamain il donn u sche la cundiziun premium_paid n’è betg ademplida.

== premium_paid ==

de  Die Bedingung premium_paid ist genau dann erfüllt, wenn der Versicherungsnehmer die Prämie bezahlt.

fr  La condition premium_paid est remplie si et seulement si le preneur d’assurance paie la prime.

it  La condizione premium_paid è soddisfatta se e solo se lo stipulante paga il premio.

rm  La cundiziun premium_paid è ademplida precis lura, sch’il prendider d’assicuranza paja la premia.

== A6-other-luggage ==

de  Der Versicherer deckt den Diebstahl des Reisegepäcks bis zu CHF 500, wenn die Bestimmung A4-luggage nicht greift.
    Diese Bestimmung gilt nicht, wenn die Bestimmung A5-exclusion greift.
    Diese Bestimmung gilt nicht, wenn die Bedingung G1 erfüllt ist.

fr  L’assureur couvre le vol des bagages jusqu’à concurrence de CHF 500 si la disposition A4-luggage ne produit pas son effet.
    Cette disposition ne s’applique pas si la disposition A5-exclusion produit son effet.
    Cette disposition ne s’applique pas si la condition G1 est remplie.

it  L’assicuratore copre il furto del bagaglio fino a CHF 500 se la disposizione A4-luggage non produce effetto.
    Questa disposizione non si applica se la disposizione A5-exclusion produce effetto.
    Questa disposizione non si applica se la condizione G1 è soddisfatta.

rm  L’assicurader cuvra l’enguladitsch da la bagascha fin a CHF 500, sche la disposiziun A4-luggage n’ha betg effect.
    Questa disposiziun na vala betg, sche la disposiziun A5-exclusion ha effect.
    Questa disposiziun na vala betg, sche la cundiziun G1 è ademplida.
