line,feature,amount,pool
555-0101,sms,,
555-0101,data,,
555-0101,data_gb,2,
555-0101,roaming,,
555-0101,voice_3g,,
555-0102,sms,,
555-0102,data,,
555-0102,data_gb,2,
555-0102,family_gb,20,lee
555-0103,sms,,
555-0103,data,,
555-0103,data_gb,2,
555-0103,roaming,,
555-0104,sms,,
555-0104,data,,
555-0104,data_gb,2,
555-0104,roaming,,
555-0104,hotspot,,
555-0105,sms,,
555-0105,data_bar,,
