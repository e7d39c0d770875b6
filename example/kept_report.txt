555-0101: held for a person
  volte can't come on beside what's kept: voice_3g
555-0103: to repair
  1. switch on family_gb at 20 in pool lee (half-finished plan change: bought with family_20)
555-0104: to repair
  2. switch off hotspot (half-finished plan change: left over from plus)
555-0105: held for a person
  no_data excludes data, which basic grants
5 lines: 1 right, 2 to repair in 2 steps, 2 held
