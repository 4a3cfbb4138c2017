id,customer,placed
10,1,2026-01-05
11,1,2026-02-11
12,1,2026-03-20
13,2,2026-01-09
14,3,2026-02-02
15,3,2026-04-17
16,5,2026-05-01
