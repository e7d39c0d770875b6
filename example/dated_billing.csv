line,family,bundle,status,starts,ends
555-0101,,basic,active,2026-03-01,
555-0101,,classic_voice,active,2026-03-01,
555-0101,,travel,ended,2026-11-01,2027-01-31
555-0102,lee,basic,suspended,,
555-0102,lee,family_20,active,,
555-0103,,basic,active,,
555-0103,,travel,active,,2027-01-07
555-0104,,basic,active,,2027-01-31
555-0104,,travel,active,,2027-01-31
555-0104,,plus,active,2027-02-01,
555-0105,,basic,active,,2026-12-31
555-0105,,no_data,active,2027-01-01,
