line,family,bundle,status
555-0101,,basic,ended
555-0101,,classic_voice,ended
555-0101,,plus,active
555-0101,,hd_voice,active
555-0101,,wifi_calls,active
555-0102,lee,basic,active
555-0102,lee,family_20,active
555-0103,lee,basic,active
555-0104,,plus,ended
555-0104,,basic,active
555-0104,,travel,active
555-0105,,basic,active
555-0105,,no_data,active
