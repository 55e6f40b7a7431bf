test "each keyword in README.md means the same in all four languages" {
  meanings: List<(Text, Command)> = [
    ("details 2|détails 2|dettagli 2", :request(:details(2))),
    ("earlier|früher|frueher|plus tôt|prima|-", :request(:earlier)),
    ("later|später|spaeter|plus tard|dopo|+", :request(:later)),
    ("missed|verpasst|manqué|perso", :request(:missed(Miss {}))),
    ("return|rückfahrt|rueckfahrt|rentrer|ritorno", :request(:way_back(none))),
    ("return 17:00|rückfahrt 17h|rentrer 17h00", :request(:way_back(1020))),
    ("back|zurück|zurueck|retour|indietro", :request(:back)),
    ("new|neu|nouveau|nuovo", :request(:restart)),
    (
      "via St. Gallen|über st. gallen|ueber st. gallen|par st.  gallen",
      :request(:wish(:via("st. gallen"))),
    ),
    ("via off|über aus|par non|via no", :request(:wish(:via_off))),
    ("changes 1|umstiege 1|changements 1|cambi 1", :request(:wish(:changes(1)))),
    ("changes off|umstiege aus|changements non|cambi no", :request(:wish(:changes_off))),
    ("margin 10|puffer 10|marge 10|margine 10", :request(:wish(:margin(10)))),
    ("margin off|puffer aus|marge non|margine no|margin 0", :request(:wish(:margin(0)))),
    ("language fr|sprache fr|langue fr|lingua fr", :language(:fr)),
    ("quit|ende|fin|fine", :quit),
    ("help|?", :help(:en)),
    ("hilfe", :help(:de)),
    ("aide", :help(:fr)),
    ("aiuto", :help(:it)),
  ]
  for (lines, meaning) in meanings {
    for line in lines.split('|') {
      expect parse(line) == meaning and parse(" {unicode.upper(line)} ") == meaning
    }
  }
}

test "a miss may name the train, the time or both" {
  expect parse("missed 2") == :request(:missed(Miss { train: 2 }))
  expect parse("missed 9h15") == :request(:missed(Miss { clock: 555 }))
  expect parse("missed 2 09:15") == :request(:missed(Miss { train: 2, clock: 555 }))
}

test "a command with a part that can't be read isn't carried out without that part" {
  line = each("missed 2 9.15", "missed x 09:15", "missed 09:15 2", "missed 2 09:15 pm", "details x")
  expect parse(line) == :request(:answer(line))
}

test "a wish, a return and a language each have a case for a bad value" {
  expect parse(each("via", "changes", "changes 10", "margin x")) == :request(:bad_wish)
  expect parse("return off") == :request(:bad_way_back)
  expect parse("language off") == :unknown_language
}
