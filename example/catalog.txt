# Made-up events, timed through the uniform rock of testdata/half_space.
event ev1 2026-03-01T04:05:06.800Z 35.73 -117.51 12 M3.1
  pick RIDG P 2026-03-01T04:05:08.693Z
  pick RIDG S 2026-03-01T04:05:10.650Z
  pick COSO P 2026-03-01T04:05:13.196Z
  pick TRON P 2026-03-01T04:05:09.315Z
  pick TRON S 2026-03-01T04:05:11.624Z
  pick JAWB P 2026-03-01T04:05:16.852Z
  pick GARL P 2026-03-01T04:05:12.144Z
  pick AFAR P 2026-03-01T04:05:48.171Z
event ev2 2026-03-02T17:29:59.500Z 35.52 -117.64 5 M2.4
  pick RIDG P 2026-03-02T17:30:02.869Z
  pick RIDG S 2026-03-02T17:30:04.942Z
  pick COSO P 2026-03-02T17:30:09.587Z
  pick TRON P 2026-03-02T17:30:05.835Z
  pick JAWB P 2026-03-02T17:30:08.836Z
  pick GARL P 2026-03-02T17:30:04.371Z
  pick GARL S 2026-03-02T17:30:07.532Z
  pick TEMP P 2026-03-02T17:30:02.915Z
event ev3 2026-03-04T09:12:41.200Z 35.81 -117.61 7 M1.2
  pick RIDG P 2026-03-04T09:12:44.598Z
  pick TRON P 2026-03-04T09:12:44.596Z
  pick COSO Pn 2026-03-04T09:12:46.200Z
