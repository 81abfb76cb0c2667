Time to blockage (25% ice), in hours:minutes after the fault
  Run       Blocks at  If left on  Worst segment
  lab spur       1:21        1:21  pipe from 0 to 30 m
  up             3:10        3:41  flange at 12 m
  out            4:06        4:24  flange at 12 m
  back           4:52        4:59  flange at 12 m

Draining round, leaving plant at 0:10
  Job  Valve      Walk  Start  Finish  Saves     To spare
    1  stop pump  0:00   0:10    0:12
    2  dip drain  0:06   0:18    0:44  out           3:22
                                       up            2:26
                                       back          2:26
                                       lab spur      0:37
  Keep dip drain shut until its pipes stop flowing, at 0:12.

Not saved: none

Saved 4 of the 4 runs that would block before 24:00.
