Iceberg Sampler  ╾─█══█─┨  No. 24, size 21
             ▄▄▄██████████▄▄▄             
         ▄▄██▀▀▀+         ▀▀▀██▄▄         
       ▄██▀·      XX    ·    + ▀██▄       
     ▄█▀      ·   XX       ·      ▀█▄     
   ▄██  +       XXXXXX      XX    · ██▄   
  ▄█▀     XXXXXXXXXXXXXXXXXXXXXX     ▀█▄    @@ poppy
 ▄█▀━━ ━××××××××××××××××××××××××××━━ ━▀█▄ 
 ██     ××××××××××××××××××××××××××     ██ 
██      ××××××××××××××××××××××××××      ██
██    ××××××××××××××××××××××××××××××    ██
██    ××××××××××××××××××××××××××××××    ██
██    ××××××××××××××××××××××××××××××    ██
██    ××××××××××××××××××××××××××××      ██
 ██     ××××××××××××××××××××××××       ██ 
 ▀█▄      ××××××××××××××××××××××      ▄█▀ 
  ▀█▄       ××××××××××××××××××       ▄█▀  
   ▀██        ××××××××××××××        ██▀   
     ▀█▄          ××××××          ▄█▀     
       ▀██▄                    ▄██▀       
         ▀▀██▄▄▄          ▄▄▄██▀▀         
             ▀▀▀██████████▀▀▀             
It rests, and the sea sews a seam.
