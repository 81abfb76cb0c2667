Time to blockage (25% ice), in hours:minutes after the fault
  Run          Blocks at  Worst segment
  lab feed          0:06  bare union at 12 m
  garage down       0:49  gate valve at 3 m
  garage up         1:41  pipe from 0 to 20 m
  galley feed       4:18  pipe from 44 to 45 m
  melter line       5:45  pipe from 118.8 to 120 m
  fire main            -  pipe from 0 to 60 m: 2% ice at 24:00

Draining round, leaving galley at 0:10
  Job  Valve        Walk  Start  Finish  Saves        To spare
    1  gully drain  0:09   0:19    0:35  garage down      0:14
                                         garage up        1:06
    2  road drain   0:12   2:00    2:25  melter line      3:20
                                         galley feed      1:53
  Keep road drain shut until its pipes stop flowing, at 2:00.

Not saved
  lab feed: blocks at 0:06, and going first to lab drain would finish at 0:20
  fire main: left full, since it's still open at 24:00

Saved 4 of the 5 runs that would block before 24:00.
