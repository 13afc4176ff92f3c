Iceberg Sampler  ╾─█══█─┨  No. 0, size 21
             ▄▄▄██████████▄▄▄             
         ▄▄██▀▀▀+         ▀▀▀██▄▄         
       ▄██▀·      XX    ·    + ▀██▄       
     ▄█▀      ·   XX       ·      ▀█▄     
   ▄██  +       XXXXXX    XXXX    · ██▄   
  ▄█▀     XXXXXXXXXXXXXX  XXXXXX     ▀█▄    @@ poppy
 ▄█▀━━ ━××××××××××××××××××××××××××━━ ━▀█▄ 
 ██     ××××××××××××××××××××××××××     ██ 
██      ××××××××××××××××××××××××××      ██
██    ××××××××××××××××××××××××××××××    ██
██    ××××××××××××××××××××××××××××××    ██
██    ××××××××××××××××××××××××××××××    ██
██    ××××××××××××××××××××××××××××××    ██
 ██     ××××××××××××××××××××××××××     ██ 
 ▀█▄    ××××××××××××××××××××××××××    ▄█▀ 
  ▀█▄       ××××××××××××××××××××     ▄█▀  
   ▀██          ××××××××××××        ██▀   
     ▀█▄            ××××××        ▄█▀     
       ▀██▄                    ▄██▀       
         ▀▀██▄▄▄          ▄▄▄██▀▀         
             ▀▀▀██████████▀▀▀             
It rests, and the sea sews a seam.
Iceberg Sampler  ╾─█══█─┨  No. 0, size 21
             ▄▄▄██████████▄▄▄             
         ▄▄██▀▀▀+         ▀▀▀██▄▄         
       ▄██▀·      XX    ·    + ▀██▄       
     ▄█▀      ·   XX       ·      ▀█▄     
   ▄██  +       XXXXXX    XXXX    · ██▄   
  ▄█▀     XXXXXXXXXXXXXX  XXXXXX     ▀█▄    @@ poppy
 ▄█▀━━ ━××××××××××××××××××××××××××━━ ━▀█▄ 
 ██     ××××××××××××××××××××××××××     ██ 
██      ××××××××××××××××××××××××××      ██
██    ××××××××××××××××××××××××××××××    ██
██    ××××××××××××××××××××××××××××××    ██
██    ××××××××××××××××××××××××××××××    ██
██    ××××××××××××××××××××××××××××××    ██
 ██     ××××××××××××××××××××××××××     ██ 
 ▀█▄    ××××××××××××××××××××××××××    ▄█▀ 
  ▀█▄       ××××××××××××××××××××     ▄█▀  
   ▀██          ××××××××××××        ██▀   
     ▀█▄            ××××××        ▄█▀     
       ▀██▄                    ▄██▀       
         ▀▀██▄▄▄          ▄▄▄██▀▀         
             ▀▀▀██████████▀▀▀             
It rests, and the sea sews a seam.
Iceberg Sampler  ╾─█══█─┨  No. 0, size 21
             ▄▄▄██████████▄▄▄             
         ▄▄██▀▀▀+         ▀▀▀██▄▄         
       ▄██▀·      XX    ·    + ▀██▄       
     ▄█▀      ·   XX       ·      ▀█▄     
   ▄██  +       XXXXXX    XXXX    · ██▄   
  ▄█▀     XXXXXXXXXXXXXX  XXXXXX     ▀█▄    @@ poppy
 ▄█▀━━ ━××××××××××××××××××××××××××━━ ━▀█▄ 
 ██     ××××××××××××××××××××××××××     ██ 
██      ××××××××××××××××××××××××××      ██
██    ××××××××××××××××××××××××××××××    ██
██    ××××××××××××××××××××××××××××××    ██
██    ××××××××××××××××××××××××××××××    ██
██    ××××××××××××××××××××××××××××××    ██
 ██     ××××××××××××××××××××××××××     ██ 
 ▀█▄    ××××××××××××××××××××××××××    ▄█▀ 
  ▀█▄       ××××××××××××××××××××     ▄█▀  
   ▀██          ××××××××××××        ██▀   
     ▀█▄            ××××××        ▄█▀     
       ▀██▄                    ▄██▀       
         ▀▀██▄▄▄          ▄▄▄██▀▀         
             ▀▀▀██████████▀▀▀             
It rests, and the sea sews a seam.
