{
  "title": "The Harbour Gazette",
  "grid": {"columns": 6, "lines": 140, "column_width": 128, "gutter": 12, "leading": 10},
  "pages": [
    {"section": "News", "flag": 16, "ad_limit": 15},
    {"section": "News"},
    {"section": "News"},
    {"section": "News"},
    {"section": "News"},
    {"section": "Business", "flag": 7},
    {"section": "Sport"},
    {"section": "Sport", "flag": 7}
  ],
  "ads": [
    {"name": "Harbour Motors sale", "advertiser": "Harbour Motors", "columns": 3, "lines": 70, "page": 3, "edge": "outside"},
    {"name": "Harbour Motors service", "advertiser": "Harbour Motors", "columns": 2, "lines": 24, "section": "Sport"},
    {"name": "Bolt Cars", "columns": 4, "lines": 44, "side": "right"},
    {"name": "Quayside Bank", "columns": 6, "lines": 16, "page": 1},
    {"name": "Mutual Savings", "columns": 3, "lines": 40, "section": "Business"},
    {"name": "Greenleaf Grocers", "columns": 4, "lines": 64},
    {"name": "Penny Market", "columns": 3, "lines": 48, "side": "left"},
    {"name": "Alder & Finch", "columns": 2, "lines": 42},
    {"name": "Northern Ferries", "columns": 2, "lines": 30, "section": "News"},
    {"name": "Lyric Theatre", "columns": 2, "lines": 28},
    {"name": "Okafor Opticians", "columns": 1, "lines": 26},
    {"name": "The Boot Room", "columns": 3, "lines": 36, "section": "Sport"},
    {"name": "Tidewater Gym", "columns": 2, "lines": 32, "page": 8},
    {"name": "Castle Carpets", "columns": 2, "lines": 22},
    {"name": "Marlow Plumbing", "columns": 1, "lines": 18},
    {"name": "Café Olé", "columns": 1, "lines": 20},
    {"name": "Sofa Barn", "columns": 3, "lines": 30, "page": 12}
  ],
  "rivals": [
    ["Harbour Motors", "Bolt Cars"],
    ["Quayside Bank", "Mutual Savings"],
    ["Greenleaf Grocers", "Penny Market"]
  ],
  "stories": [
    {"slug": "FLOOD", "lines": 380, "priority": 1, "section": "News", "picture": {"columns": 3, "lines": 40},
     "headline": "Sea wall gives way as night tide floods the Old Quay"},
    {"slug": "BUDGET", "lines": 210, "priority": 2, "section": "News",
     "headline": "Council finds £4m hole in next year's budget"},
    {"slug": "CUP", "lines": 190, "priority": 2, "section": "Sport", "page": 1, "picture": {"columns": 1, "lines": 16},
     "headline": "Rovers draw the holders in the cup"},
    {"slug": "FERRY", "lines": 120, "priority": 2, "section": "News",
     "headline": "Island ferry to stop for six weeks"},
    {"slug": "RESCUE", "lines": 170, "priority": 2, "section": "News", "picture": {"columns": 2, "lines": 28},
     "headline": "Lifeboat crew tell of the longest night"},
    {"slug": "SCHOOL", "lines": 135, "priority": 3, "section": "News", "picture": {"columns": 2, "lines": 22},
     "headline": "Parents win fight for village school"},
    {"slug": "TRIAL", "lines": 110, "priority": 3, "section": "News",
     "headline": "Jury out in harbour fraud trial"},
    {"slug": "CLINIC", "lines": 84, "priority": 3, "section": "News",
     "headline": "Walk-in clinic to open on Sundays"},
    {"slug": "BRIDGE", "lines": 150, "priority": 3, "section": "News", "picture": {"columns": 3, "lines": 26},
     "headline": "Swing bridge repairs run a year late"},
    {"slug": "HOMES", "lines": 160, "priority": 3, "section": "News",
     "headline": "Two hundred homes planned for gasworks"},
    {"slug": "WIND", "lines": 140, "priority": 3, "section": "News",
     "headline": "Wind farm inquiry hears from fishermen"},
    {"slug": "PIER", "lines": 104, "priority": 4, "section": "News", "picture": {"columns": 2, "lines": 20},
     "headline": "Pier pavilion to be listed"},
    {"slug": "SURGERY", "lines": 46, "priority": 5, "section": "News",
     "headline": "Vet retires at 80"},
    {"slug": "OTTERS", "lines": 96, "priority": 4, "section": "News", "picture": {"columns": 2, "lines": 24},
     "headline": "Otters are back on the Wend"},
    {"slug": "LIBRARY", "lines": 58, "priority": 4, "section": "News",
     "headline": "Library book comes home after 61 years"},
    {"slug": "BUSES", "lines": 72, "priority": 4, "section": "News",
     "headline": "Night buses get a reprieve"},
    {"slug": "CHOIR", "lines": 64, "priority": 4, "section": "News", "picture": {"columns": 1, "lines": 14},
     "headline": "Choir sings for the bell fund"},
    {"slug": "BINS", "lines": 28, "priority": 5, "section": "News",
     "headline": "New bin days"},
    {"slug": "LOTTERY", "lines": 22, "priority": 5, "section": "News",
     "headline": "Ticket unclaimed"},
    {"slug": "ROADS", "lines": 34, "priority": 5, "section": "News",
     "headline": "Mill Lane shut"},
    {"slug": "FETE", "lines": 26, "priority": 5, "section": "News",
     "headline": "Fete seeks stalls"},
    {"slug": "YARD", "lines": 200, "priority": 2, "section": "Business", "picture": {"columns": 3, "lines": 30},
     "headline": "Shipyard lands order for three tugs"},
    {"slug": "RATES", "lines": 115, "priority": 3, "section": "Business",
     "headline": "Traders brace for rates rise"},
    {"slug": "BREWERY", "lines": 80, "priority": 4, "section": "Business",
     "headline": "Brewery doubles its output"},
    {"slug": "MARKETS", "lines": 36, "priority": 5, "section": "Business",
     "headline": "Fish prices ease"},
    {"slug": "DERBY", "lines": 230, "priority": 2, "section": "Sport", "page": 8, "picture": {"columns": 4, "lines": 38},
     "headline": "Last-minute try settles the derby"},
    {"slug": "ROWING", "lines": 140, "priority": 3, "section": "Sport", "picture": {"columns": 2, "lines": 26},
     "headline": "Schoolgirl eight breaks river record"},
    {"slug": "HOCKEY", "lines": 105, "priority": 3, "section": "Sport",
     "headline": "Hockey women go top"},
    {"slug": "BOXING", "lines": 120, "priority": 3, "section": "Sport",
     "headline": "Amateur bill returns to the Drill Hall"},
    {"slug": "DARTS", "lines": 62, "priority": 4, "section": "Sport",
     "headline": "Anchor keep darts title"},
    {"slug": "CHESS", "lines": 48, "priority": 5, "section": "Sport",
     "headline": "Chess club hosts open"},
    {"slug": "RESULTS", "lines": 38, "priority": 5, "section": "Sport",
     "headline": "Results in brief"}
  ]
}
