{
  "period": {"first": "2026-12-13", "last": "2027-12-11"},
  "calendars": {
    "daily": {"weekdays": [1, 2, 3, 4, 5, 6, 7]},
    "workdays": {"weekdays": [1, 2, 3, 4, 5], "except": ["2026-12-25", "2026-12-26", "2027-01-01", "2027-01-02", "2027-03-26", "2027-03-29", "2027-05-06", "2027-05-17", "2027-08-01"]},
    "days off": {"weekdays": [6, 7], "also": ["2026-12-25", "2026-12-26", "2027-01-01", "2027-01-02", "2027-03-26", "2027-03-29", "2027-05-06", "2027-05-17", "2027-08-01"]},
    "weekend nights": {"weekdays": [5, 6]},
    "weekend small hours": {"weekdays": [6, 7]},
    "summer": {"weekdays": [1, 2, 3, 4, 5, 6, 7], "season": {"first": "2027-05-08", "last": "2027-10-24"}}
  },
  "stations": [
    {"name": "Basel SBB", "halls": [[4, 5, 6, 7, 9, 10, 11, 12]], "change": 5,
     "translations": {"fr": "Bâle CFF", "it": "Basilea FFS"}},
    {"name": "Basel Bad Bf", "halls": [[3, 4]], "change": 3,
     "translations": {"fr": "Bâle Gare badoise", "it": "Basilea Stazione badese"},
     "aliases": ["Basel Badischer Bahnhof"]},
    {"name": "Bellinzona", "halls": [[1, 2, 3]], "change": 3,
     "translations": {"fr": "Bellinzone"},
     "aliases": ["Bellenz"]},
    {"name": "Bern", "halls": [[1, 2, 3, 4, 5, 6, 7, 8], [12, 13]], "change": 6, "walk": 2,
     "translations": {"fr": "Berne", "it": "Berna"}},
    {"name": "Biel/Bienne", "halls": [[1, 2, 4]], "change": 4,
     "translations": {"de": "Biel", "fr": "Bienne", "it": "Bienna"}},
    {"name": "Brig", "halls": [[1, 3, 6], [11, 12]], "change": 4, "walk": 3,
     "translations": {"fr": "Brigue", "it": "Briga"}},
    {"name": "Chur", "halls": [[8, 9, 10, 11]], "change": 4,
     "translations": {"fr": "Coire", "it": "Coira"},
     "aliases": ["Cuira"]},
    {"name": "Domodossola", "halls": [[1]], "change": 5},
    {"name": "Freiburg (Breisgau)", "halls": [[3]], "change": 5,
     "translations": {"fr": "Fribourg-en-Brisgau", "it": "Friburgo in Brisgovia"},
     "aliases": ["Freiburg", "Freiburg im Breisgau"]},
    {"name": "Fribourg/Freiburg", "halls": [[2, 3]], "change": 3,
     "translations": {"de": "Freiburg (Schweiz)", "fr": "Fribourg", "it": "Friburgo"},
     "aliases": ["Freiburg"]},
    {"name": "Genève", "halls": [[2, 3, 4, 6]], "change": 4,
     "translations": {"de": "Genf", "it": "Ginevra", "en": "Geneva"},
     "aliases": ["Genevra", "Genève-Cornavin"]},
    {"name": "Genève-Aéroport", "halls": [[1, 2, 3, 4]], "change": 3,
     "translations": {"de": "Genf Flughafen", "it": "Ginevra Aeroporto", "en": "Geneva Airport"}},
    {"name": "Interlaken Ost", "halls": [[4, 5]], "change": 4,
     "translations": {"fr": "Interlaken Est", "it": "Interlaken Est", "en": "Interlaken East"}},
    {"name": "Interlaken West", "halls": [[1, 2]], "change": 3,
     "translations": {"fr": "Interlaken Ouest", "it": "Interlaken Ovest"}},
    {"name": "Lausanne", "halls": [[1, 3, 5, 6, 8]], "change": 4,
     "translations": {"it": "Losanna"}},
    {"name": "Locarno", "halls": [[1]], "change": 3, "aliases": ["Luggarus"]},
    {"name": "Lugano", "halls": [[2, 3]], "change": 3},
    {"name": "Luzern", "halls": [[5, 6, 7, 8], [12]], "change": 5, "walk": 2,
     "translations": {"fr": "Lucerne", "it": "Lucerna", "en": "Lucerne"}},
    {"name": "Montreux", "halls": [[1, 3]], "change": 3},
    {"name": "Neuchâtel", "halls": [[3, 5]], "change": 3, "translations": {"de": "Neuenburg"}},
    {"name": "Olten", "halls": [[2, 3, 4], [7, 8, 11, 12]], "change": 5, "walk": 2},
    {"name": "Sion", "halls": [[2, 3]], "change": 3, "translations": {"de": "Sitten"}},
    {"name": "Spiez", "halls": [[1, 2, 3, 5]], "change": 3},
    {"name": "St. Gallen", "halls": [[1, 2]], "change": 4,
     "translations": {"fr": "Saint-Gall", "it": "San Gallo"},
     "aliases": ["Sankt Gallen", "St-Gall", "Son Gagl"]},
    {"name": "St. Moritz", "halls": [[1, 2]], "change": 3,
     "translations": {"fr": "Saint-Moritz"},
     "aliases": ["Sankt Moritz", "San Murezzan"]},
    {"name": "Thun", "halls": [[1, 2]], "change": 3, "translations": {"fr": "Thoune"}},
    {"name": "Visp", "halls": [[3, 4, 5, 6, 7]], "change": 4, "translations": {"fr": "Viège"}},
    {"name": "Winterthur", "halls": [[3, 4]], "change": 3, "translations": {"fr": "Winterthour"}},
    {"name": "Yverdon-les-Bains", "halls": [[1, 2]], "change": 3, "aliases": ["Iferten"]},
    {"name": "Zermatt", "halls": [[3, 4]], "change": 3},
    {"name": "Zug", "halls": [[3, 4]], "change": 3, "translations": {"fr": "Zoug", "it": "Zugo"}},
    {"name": "Zürich HB", "halls": [[5, 6, 8, 9, 12, 15], [31, 32, 33, 34]], "change": 7, "walk": 3,
     "translations": {"fr": "Zurich Gare centrale", "it": "Zurigo Centrale", "en": "Zurich Main Station"},
     "aliases": ["Zürich Hauptbahnhof"]},
    {"name": "Zürich Flughafen", "halls": [[1, 2, 3, 4]], "change": 4,
     "translations": {"fr": "Zurich Aéroport", "it": "Zurigo Aeroporto", "en": "Zurich Airport"}},
    {"name": "Zürich Oerlikon", "halls": [[3, 6]], "change": 4,
     "translations": {"it": "Zurigo Oerlikon"}}
  ],
  "lines": [
    {
      "name": "IC 1",
      "stops": [
        {"at": "Genève-Aéroport", "platforms": [3, 2]},
        {"at": "Genève", "platforms": [4, 2], "ride": 7, "dwell": 3},
        {"at": "Lausanne", "platforms": [1, 5], "ride": 36, "dwell": 3},
        {"at": "Fribourg/Freiburg", "platforms": [3, 2], "ride": 43, "dwell": 1},
        {"at": "Bern", "platforms": [2, 5], "ride": 22, "dwell": 5},
        {"at": "Zürich HB", "platforms": [33, 32], "ride": 56, "dwell": 5},
        {"at": "Zürich Flughafen", "platforms": [1, 4], "ride": 9, "dwell": 2},
        {"at": "Winterthur", "platforms": [4, 3], "ride": 13, "dwell": 2},
        {"at": "St. Gallen", "platforms": [2, 1], "ride": 36}
      ],
      "out": [{"days": "daily", "number": 701, "first": "05:31", "last": "20:31"}],
      "back": [{"days": "daily", "number": 702, "first": "05:26", "last": "20:26"}]
    },
    {
      "name": "IC 2",
      "stops": [
        {"at": "Zürich HB", "platforms": [8, 9]},
        {"at": "Zug", "platforms": [4, 3], "ride": 22, "dwell": 2},
        {"at": "Bellinzona", "platforms": [2, 1], "ride": 73, "dwell": 2},
        {"at": "Lugano", "platforms": [3, 2], "ride": 15}
      ],
      "out": [{"days": "daily", "number": 861, "first": "06:05", "last": "22:05"}],
      "back": [{"days": "daily", "number": 862, "first": "05:02", "last": "21:02"}]
    },
    {
      "name": "IC 3",
      "stops": [
        {"at": "Basel SBB", "platforms": [7, 6]},
        {"at": "Zürich HB", "platforms": [9, 12], "ride": 53, "dwell": 12},
        {"at": "Chur", "platforms": [9, 8], "ride": 74}
      ],
      "out": [{"days": "daily", "number": 551, "first": "05:33", "last": "21:33"}],
      "back": [{"days": "daily", "number": 552, "first": "05:08", "last": "21:08"}]
    },
    {
      "name": "IC 5",
      "stops": [
        {"at": "Lausanne", "platforms": [8, 8]},
        {"at": "Yverdon-les-Bains", "platforms": [1, 2], "ride": 22, "dwell": 2},
        {"at": "Neuchâtel", "platforms": [5, 3], "ride": 18, "dwell": 2},
        {"at": "Biel/Bienne", "platforms": [2, 1], "ride": 16, "dwell": 3},
        {"at": "Olten", "platforms": [7, 8], "ride": 42, "dwell": 2},
        {"at": "Zürich HB", "platforms": [15, 15], "ride": 31, "dwell": 6},
        {"at": "Zürich Oerlikon", "platforms": [6, 3], "ride": 6, "dwell": 1},
        {"at": "Zürich Flughafen", "platforms": [2, 3], "ride": 5}
      ],
      "out": [{"days": "daily", "number": 1501, "first": "05:15", "last": "21:15"}],
      "back": [{"days": "daily", "number": 1502, "first": "05:09", "last": "21:09"}]
    },
    {
      "name": "IC 6",
      "stops": [
        {"at": "Basel SBB", "platforms": [10, 9]},
        {"at": "Olten", "platforms": [11, 7], "ride": 25, "dwell": 4},
        {"at": "Bern", "platforms": [6, 4], "ride": 27, "dwell": 11},
        {"at": "Thun", "platforms": [1, 2], "ride": 18, "dwell": 1},
        {"at": "Spiez", "platforms": [3, 2], "ride": 10, "dwell": 1},
        {"at": "Visp", "platforms": [6, 7], "ride": 26, "dwell": 1},
        {"at": "Brig", "platforms": [3, 6], "ride": 8}
      ],
      "out": [{"days": "daily", "number": 1051, "first": "05:59", "last": "21:59"}],
      "back": [{"days": "daily", "number": 1052, "first": "05:49", "last": "20:49"}]
    },
    {
      "name": "IC 21",
      "stops": [
        {"at": "Basel SBB", "platforms": [5, 5]},
        {"at": "Olten", "platforms": [12, 4], "ride": 25, "dwell": 2},
        {"at": "Luzern", "platforms": [7, 7], "ride": 35, "dwell": 12},
        {"at": "Bellinzona", "platforms": [2, 1], "ride": 86, "dwell": 3},
        {"at": "Locarno", "platforms": [1, 1], "ride": 24}
      ],
      "out": [
        {"days": "daily", "number": 661, "first": "06:04", "last": "20:04", "interval": 120}
      ],
      "back": [
        {"days": "daily", "number": 662, "first": "06:49", "last": "20:49", "interval": 120}
      ]
    },
    {
      "name": "IC 61",
      "stops": [
        {"at": "Bern", "platforms": [3, 7]},
        {"at": "Thun", "platforms": [1, 2], "ride": 18, "dwell": 2},
        {"at": "Spiez", "platforms": [1, 5], "ride": 10, "dwell": 2},
        {"at": "Interlaken West", "platforms": [2, 1], "ride": 17, "dwell": 1},
        {"at": "Interlaken Ost", "platforms": [5, 5], "ride": 4}
      ],
      "out": [{"days": "daily", "number": 951, "first": "06:34", "last": "23:34"}],
      "back": [{"days": "daily", "number": 952, "first": "05:30", "last": "22:30"}]
    },
    {
      "name": "IR 15",
      "stops": [
        {"at": "Bern", "platforms": [8, 8]},
        {"at": "Luzern", "platforms": [8, 8], "ride": 61}
      ],
      "out": [{"days": "daily", "number": 2501, "first": "06:00", "last": "23:00"}],
      "back": [{"days": "daily", "number": 2502, "first": "06:00", "last": "23:00"}]
    },
    {
      "name": "IR 38",
      "stops": [
        {"at": "Chur", "platforms": [10, 10]},
        {"at": "St. Moritz", "platforms": [1, 1], "ride": 119}
      ],
      "out": [{"days": "daily", "number": 1121, "first": "05:58", "last": "20:58"}],
      "back": [{"days": "daily", "number": 1122, "first": "06:02", "last": "20:02"}]
    },
    {
      "name": "IR 65",
      "stops": [
        {"at": "Bern", "platforms": [12, 13]},
        {"at": "Biel/Bienne", "platforms": [4, 4], "ride": 26}
      ],
      "out": [
        {"days": "daily", "number": 3301, "first": "05:12", "last": "23:42", "interval": 30}
      ],
      "back": [
        {"days": "daily", "number": 3302, "first": "05:22", "last": "23:52", "interval": 30}
      ]
    },
    {
      "name": "IR 70",
      "stops": [
        {"at": "Luzern", "platforms": [6, 5]},
        {"at": "Zug", "platforms": [3, 4], "ride": 19, "dwell": 2},
        {"at": "Zürich HB", "platforms": [5, 6], "ride": 22}
      ],
      "out": [
        {"days": "daily", "number": 2601, "first": "05:09", "last": "23:09"},
        {"days": "workdays", "number": 2651, "first": "06:39", "last": "18:39"}
      ],
      "back": [
        {"days": "daily", "number": 2602, "first": "05:10", "last": "23:10"},
        {"days": "workdays", "number": 2652, "first": "06:40", "last": "18:40"}
      ]
    },
    {
      "name": "IR 90",
      "stops": [
        {"at": "Genève-Aéroport", "platforms": [4, 1]},
        {"at": "Genève", "platforms": [6, 3], "ride": 7, "dwell": 2},
        {"at": "Lausanne", "platforms": [3, 6], "ride": 42, "dwell": 3},
        {"at": "Montreux", "platforms": [3, 1], "ride": 19, "dwell": 1},
        {"at": "Sion", "platforms": [2, 3], "ride": 47, "dwell": 2},
        {"at": "Visp", "platforms": [4, 5], "ride": 27, "dwell": 1},
        {"at": "Brig", "platforms": [1, 1], "ride": 8}
      ],
      "out": [{"days": "daily", "number": 1701, "first": "04:58", "last": "21:58"}],
      "back": [{"days": "daily", "number": 1702, "first": "04:23", "last": "21:23"}]
    },
    {
      "name": "IR 74",
      "stops": [
        {"at": "Luzern", "platforms": [12, 12]},
        {"at": "Interlaken Ost", "platforms": [4, 4], "ride": 109}
      ],
      "out": [
        {"days": "daily", "number": 2911, "first": "06:06", "last": "18:06", "interval": 120},
        {"days": "days off", "number": 2951, "first": "07:06", "last": "17:06", "interval": 120}
      ],
      "back": [
        {"days": "daily", "number": 2912, "first": "07:04", "last": "19:04", "interval": 120},
        {"days": "days off", "number": 2952, "first": "08:04", "last": "18:04", "interval": 120}
      ]
    },
    {
      "name": "RE 2",
      "stops": [
        {"at": "Brig", "platforms": [6, 6]},
        {"at": "Domodossola", "platforms": [1, 1], "ride": 31}
      ],
      "out": [
        {"days": "daily", "number": 4261, "first": "06:22", "last": "20:22", "interval": 120}
      ],
      "back": [
        {"days": "daily", "number": 4262, "first": "07:08", "last": "21:08", "interval": 120}
      ]
    },
    {
      "name": "RE 7",
      "stops": [
        {"at": "Basel SBB", "platforms": [4, 4]},
        {"at": "Basel Bad Bf", "platforms": [4, 3], "ride": 6, "dwell": 3},
        {"at": "Freiburg (Breisgau)", "platforms": [3, 3], "ride": 48}
      ],
      "out": [{"days": "daily", "number": 5301, "first": "06:13", "last": "22:13"}],
      "back": [{"days": "daily", "number": 5302, "first": "05:50", "last": "21:50"}]
    },
    {
      "name": "RE 41",
      "stops": [
        {"at": "Visp", "platforms": [3, 3]},
        {"at": "Zermatt", "platforms": [3, 3], "ride": 66}
      ],
      "out": [{"days": "daily", "number": 211, "first": "06:08", "last": "22:08"}],
      "back": [{"days": "daily", "number": 212, "first": "05:37", "last": "21:37"}]
    },
    {
      "name": "PE 90",
      "stops": [
        {"at": "Zermatt", "platforms": [4, 4]},
        {"at": "Brig", "platforms": [11, 12], "ride": 78, "dwell": 8},
        {"at": "Chur", "platforms": [11, 11], "ride": 247, "dwell": 11},
        {"at": "St. Moritz", "platforms": [2, 2], "ride": 121}
      ],
      "out": [{"days": "summer", "number": 901, "first": "08:52"}],
      "back": [{"days": "summer", "number": 902, "first": "08:39"}]
    },
    {
      "name": "IRN 1",
      "stops": [
        {"at": "Genève", "platforms": [4, 2]},
        {"at": "Lausanne", "platforms": [1, 5], "ride": 42, "dwell": 4},
        {"at": "Fribourg/Freiburg", "platforms": [3, 2], "ride": 48, "dwell": 2},
        {"at": "Bern", "platforms": [2, 5], "ride": 23, "dwell": 8},
        {"at": "Olten", "platforms": [7, 8], "ride": 32, "dwell": 4},
        {"at": "Zürich HB", "platforms": [15, 15], "ride": 35}
      ],
      "out": [{"days": "weekend nights", "number": 9001, "first": "23:35"}],
      "back": [{"days": "weekend nights", "number": 9002, "first": "23:50"}]
    },
    {
      "name": "IRN 3",
      "stops": [
        {"at": "Olten", "platforms": [11, 7]},
        {"at": "Basel SBB", "platforms": [11, 12], "ride": 30}
      ],
      "out": [
        {"days": "weekend small hours", "number": 9031, "first": "00:40", "last": "03:40"}
      ],
      "back": [
        {"days": "weekend small hours", "number": 9032, "first": "00:35", "last": "03:35"}
      ]
    }
  ]
}
