port,event,from,to
Ras Tanura,notice tendered,2026-12-01 06:00+03:00,
Ras Tanura,shifting to berth,2026-12-02 08:00+03:00,2026-12-02 10:30+03:00
Ras Tanura,all fast,2026-12-02 10:30+03:00,
Ras Tanura,bad weather,2026-12-02 20:00+03:00,2026-12-03 02:00+03:00
Ras Tanura,loading completed,2026-12-03 18:00+03:00,
Ras Tanura,hoses disconnected,2026-12-03 19:15+03:00,
Rotterdam,notice tendered,2026-12-24 22:00+01:00,
Rotterdam,awaiting berth,2026-12-24 22:00+01:00,2026-12-26 09:00+01:00
Rotterdam,shifting to berth,2026-12-26 09:00+01:00,2026-12-26 12:00+01:00
Rotterdam,all fast,2026-12-26 12:00+01:00,
Rotterdam,bad weather,2026-12-27 01:00+01:00,2026-12-27 04:00+01:00
Rotterdam,discharge completed,2026-12-27 14:00+01:00,
Rotterdam,hoses disconnected,2026-12-27 15:08+01:00,
