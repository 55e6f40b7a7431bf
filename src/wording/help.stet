// The help page.
part of wording

// `stage` is none while the caller has yet to choose a language.
pub fn Voice.help(self, stage: Stage?) -> Reply {
  page = @say(
    """
      Bahnhöfe und Befehle werden in allen vier Sprachen verstanden.
      2                 Verbindung 2 öffnen
      früher            vorherige Seite
      später            nächste Seite
      verpasst 2 09:15  Zug 2 der geöffneten Verbindung verpasst, Ankunft dort um 09:15
      rückfahrt 17:00   Rückfahrt zur geöffneten Verbindung, ab 17:00 oder ohne Zeit ab Ankunft
      via Olten         über diesen Bahnhof reisen
      umstiege 1        höchstens so oft umsteigen (0 bis 9)
      puffer 10         zusätzliche Minuten bei jedem Umstieg (0 bis 60)
      via aus           Wunsch aufheben (auch umstiege aus, puffer aus)
      zurück            einen Schritt zurück
      neu               neue Anfrage
      sprache fr        Sprache wechseln (de, fr, it, en)
      ende              beenden
      """,
    """
      Les gares et les commandes sont comprises dans les quatre langues.
      2              ouvrir la relation 2
      plus tôt       page précédente
      plus tard      page suivante
      manqué 2 9h15  train 2 de la relation ouverte manqué, arrivée sur place à 9h15
      rentrer 17h    trajet de retour de la relation ouverte, dès 17h ou, sans heure, dès l'arrivée
      via Olten      passer par cette gare
      changements 1  nombre maximal de changements (0 à 9)
      marge 10       minutes en plus à chaque changement (0 à 60)
      via non        annuler le souhait (aussi changements non, marge non)
      retour         revenir d'une étape
      nouveau        nouvelle recherche
      langue de      changer de langue (de, fr, it, en)
      fin            quitter
      """,
    """
      Stazioni e comandi sono riconosciuti in tutte e quattro le lingue.
      2              aprire il collegamento 2
      prima          pagina precedente
      dopo           pagina successiva
      perso 2 09:15  perso il treno 2 del collegamento aperto, arrivo sul posto alle 09:15
      ritorno 17:00  ritorno del collegamento aperto, dalle 17:00 o, senza ora, dall'arrivo
      via Olten      passare per questa stazione
      cambi 1        numero massimo di cambi (da 0 a 9)
      margine 10     minuti in più a ogni cambio (da 0 a 60)
      via no         annullare la preferenza (anche cambi no, margine no)
      indietro       tornare indietro di un passo
      nuovo          nuova ricerca
      lingua de      cambiare lingua (de, fr, it, en)
      fine           uscire
      """,
    """
      Stations and commands are understood in all four languages.
      2               open journey 2
      earlier         previous page
      later           next page
      missed 2 09:15  train 2 of the open journey was missed, and you get there at 09:15
      return 17:00    the open journey's way back, from 17:00, or with no time from your arrival
      via Olten       go through this station
      changes 1       at most this many changes (0 to 9)
      margin 10       extra minutes at each change (0 to 60)
      via off         lift the wish (also changes off, margin off)
      back            go back one step
      new             start a new inquiry
      language de     change the language (de, fr, it, en)
      quit            end the call
      """,
  )

  prompt = stage.map(current => @prompt(current)) else "{languages}?"
  Reply { status: :help, lines: page.lines().map(line => copy line) + [prompt] }
}
