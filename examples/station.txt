Time to blockage (25% ice), in hours:minutes after the fault
  Run          Blocks at
  garage down       1:41
  garage up         1:41
  lab feed          1:45
  galley feed       2:50
  melter line       4:20
  fire main            -  2% ice at 24:00
