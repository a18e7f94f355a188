worker,week,worked,asked_by
Ann,2026-07-06,54,employer
Ann,2026-07-13,52,employer
Ann,2026-08-03,48:30,worker
Ann,2026-11-02,32,worker
Ann,2026-11-30,35,employer
Bo,2026-07-06,44:30,employer
Bo,2026-09-07,32:30,employer
Bo,2026-09-14,30:30,worker
Cy,2026-10-05,12,employer
Cy,2026-10-19,23,employer
Cy,2026-11-23,16,employer
Cy,2026-11-30,20,
