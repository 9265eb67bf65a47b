G*DâG"!¬>Ω`“"EÄ>[„À
,)Â•bW’Ãºæ