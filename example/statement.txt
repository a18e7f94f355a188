worker  week of     asked by   hours  taken off  over ceiling  paid out  forgiven  deducted  balance
Ann     2026-07-06  employer  +14:00          -             -         -         -         -    14:00
Ann     2026-07-13  employer  +12:00          -             -         -         -         -    26:00
Ann     2026-08-03  worker     +8:30          -          4:30         -         -         -    30:00
Ann     2026-11-02  worker     -8:00       8:00             -         -         -         -    22:00
Ann     2026-11-23  -              -          -             -      6:00         -         -    16:00
Ann     2026-11-30  employer   -5:00       5:00             -      7:00         -         -     4:00
Bo      2026-07-06  employer   +6:00          -             -         -         -         -     6:00
Bo      2026-09-07  employer   -6:00       6:00             -         -         -         -     0:00
Bo      2026-09-14  worker     -8:00          -             -         -         -         -    -8:00
Bo      2026-09-21  -              -          -             -         -      6:00      2:00     0:00
Cy      2026-10-05  employer   -8:00          -             -         -         -         -    -8:00
Cy      2026-10-19  employer   +3:00       3:00             -         -         -         -    -5:00
Cy      2026-11-23  employer   -4:00          -             -         -         -         -    -9:00
Cy      2026-11-30  -              -          -             -         -      5:00         -    -4:00
