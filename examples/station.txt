Time to blockage (25% ice), in hours:minutes after the fault
  Run          Blocks at  Worst segment
  lab feed          0:06  bare union at 12 m
  garage down       0:49  gate valve at 3 m
  garage up         1:41  pipe from 0 to 20 m
  galley feed       4:18  pipe from 44 to 45 m
  melter line       5:45  pipe from 118.8 to 120 m
  fire main            -  pipe from 0 to 60 m: 2% ice at 24:00
