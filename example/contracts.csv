worker,first_week,last_week,weekly_hours
Ann,2026-06-01,,40
Bo,2026-06-01,2026-09-21,38:30
Cy,2026-06-01,2026-09-28,40
Cy,2026-10-05,,20
