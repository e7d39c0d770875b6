555-0101: to repair
  1. switch on hotspot (half-finished plan change: bought with plus)
  2. switch off voice_3g (half-finished plan change: left over from classic_voice)
  3. switch on volte (half-finished plan change: bought with hd_voice)
  4. switch on wifi_calling (half-finished plan change: bought with wifi_calls)
  5. adjust data_gb from 2 to 10 (half-finished plan change: bought with plus, and formerly with basic)
555-0103: to repair
  6. switch on family_gb at 20 in pool lee (half-finished plan change: bought with family_20)
  7. switch off roaming (stray: no purchase grants it)
555-0104: to repair
  8. switch off hotspot (half-finished plan change: left over from plus)
555-0105: held for a person
  no_data excludes data, which basic grants
5 lines: 1 right, 3 to repair in 8 steps, 1 held
