555-0102: suspended
  still on: data, data_gb, sms
555-0103: waiting for a change on 2027-01-08
555-0104: to repair
  1. switch off hotspot (early: plus starts on 2027-02-01)
555-0105: to repair
  2. switch off sms (half-finished plan change: left over from basic)
5 lines: 1 right, 2 to repair in 2 steps, 0 held, 1 suspended, 1 waiting
