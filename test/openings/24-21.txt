Iceberg Sampler  ╾─█══█─┨  No. 24
             ▄▄▄██████████▄▄▄             
         ▄▄██▀▀▀+         ▀▀▀██▄▄         
       ▄██▀·      XX    ·    + ▀██▄       
     ▄█▀      ·   XX       ·      ▀█▄     
   ▄██  +       XXXXXX      XX    · ██▄   
  ▄█▀     XXXXXXXXXXXXXXXXXXXXXX     ▀█▄    @@ poppy
 ▄█▀━━ ━××××××××××××××××××××××××××━━ ━▀█▄ 
 ██     ××××××××××××××××××××××××××     ██ 
██      ××××××××××××××××××××××××××      ██
██    ××××××××××××××××××××××××××××××    ██
██    ××××××××××××××××××××××××××××××    ██
██    ××××××××××××××××××××××××××××××    ██
██    ××××××××××××××××××××××××××××      ██
 ██     ××××××××××××××××××××××××       ██ 
 ▀█▄      ××××××××××××××××××××××      ▄█▀ 
  ▀█▄       ××××××××××××××××××       ▄█▀  
   ▀██        ××××××××××××××        ██▀   
     ▀█▄          ××××××          ▄█▀     
       ▀██▄                    ▄██▀       
         ▀▀██▄▄▄          ▄▄▄██▀▀         
             ▀▀▀██████████▀▀▀             
It rests, and the sea sews a seam.
