step,line,action,feature,amount,pool,cause
1,555-0101,on,hotspot,,,plan_change
2,555-0101,off,voice_3g,,,plan_change
3,555-0101,on,volte,,,plan_change
4,555-0101,on,wifi_calling,,,plan_change
5,555-0101,adjust,data_gb,10,,plan_change
6,555-0103,on,family_gb,20,lee,plan_change
7,555-0103,off,roaming,,,stray
8,555-0104,off,hotspot,,,plan_change
