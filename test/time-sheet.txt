TIME SHEET: MT Nordic Star, voyage 12/26

Owner                Fjord Tankers AS
Charterer            Meridian Oil Trading Ltd
Charter party dated  2026-11-16
Notice time          0d 06h 00m
Exceptions           bad weather, shifting to berth (also on demurrage)

RAS TANURA (loading)
Notice tendered           2026-12-01 06:00+03:00
All fast                  2026-12-02 10:30+03:00
Loading completed         2026-12-03 18:00+03:00
Hoses disconnected        2026-12-03 19:15+03:00
Delay: shifting to berth  2026-12-02 08:00+03:00 to 2026-12-02 10:30+03:00
Delay: bad weather        2026-12-02 20:00+03:00 to 2026-12-03 02:00+03:00

From                    To                            Time  Counts as
2026-12-01 12:00+03:00  2026-12-02 08:00+03:00  0d 20h 00m  laytime
2026-12-02 08:00+03:00  2026-12-02 10:30+03:00  0d 02h 30m  excepted: shifting to berth
2026-12-02 10:30+03:00  2026-12-02 20:00+03:00  0d 09h 30m  laytime
2026-12-02 20:00+03:00  2026-12-03 02:00+03:00  0d 06h 00m  excepted: bad weather
2026-12-03 02:00+03:00  2026-12-03 19:15+03:00  0d 17h 15m  laytime

ROTTERDAM (discharge)
Notice tendered           2026-12-24 22:00+01:00
All fast                  2026-12-26 12:00+01:00
Discharge completed       2026-12-27 14:00+01:00
Hoses disconnected        2026-12-27 15:08+01:00
Delay: awaiting berth     2026-12-24 22:00+01:00 to 2026-12-26 09:00+01:00
Delay: shifting to berth  2026-12-26 09:00+01:00 to 2026-12-26 12:00+01:00
Delay: bad weather        2026-12-27 01:00+01:00 to 2026-12-27 04:00+01:00

From                    To                            Time  Counts as
2026-12-25 04:00+01:00  2026-12-26 05:15+01:00  1d 01h 15m  laytime
2026-12-26 05:15+01:00  2026-12-26 09:00+01:00  0d 03h 45m  demurrage
2026-12-26 09:00+01:00  2026-12-26 12:00+01:00  0d 03h 00m  excepted: shifting to berth
2026-12-26 12:00+01:00  2026-12-27 01:00+01:00  0d 13h 00m  demurrage
2026-12-27 01:00+01:00  2026-12-27 04:00+01:00  0d 03h 00m  demurrage
2026-12-27 04:00+01:00  2026-12-27 15:08+01:00  0d 11h 08m  demurrage

Laytime used       4d 06h 53m
Laytime allowed    3d 00h 00m
Time on demurrage  1d 06h 53m (1853 min)
Demurrage rate     USD 25,000.00 per day
Demurrage due      USD 32,170.13
