Iceberg Sampler  ╾─█══█─┨  No. 3, size 21
             ▄▄▄██████████▄▄▄             
         ▄▄██▀▀▀+         ▀▀▀██▄▄         
       ▄██▀·      XX    ·    + ▀██▄       
     ▄█▀      · XXXX       ·      ▀█▄     
   ▄██  +       XXXXXX    XXXX    · ██▄   
  ▄█▀     XXXXXXXXXXXXXXXXXXXXXX     ▀█▄    @@ poppy
 ▄█▀━━ ━××××××××××××××××××××××××━ ━━ ━▀█▄ 
 ██     ××××××××××××××××××××××××××     ██ 
██      ××××××××××××××××××××××××××      ██
██    ××××××××××××××××××××××××××××××    ██
██    ××××××××××××××××××××××××××××××    ██
██    ××××××××××××××××××××××××××××××    ██
██    ××××××××××××××××××××××××××××××    ██
 ██     ××××××××××××××××××××××××××     ██ 
 ▀█▄    ××××××××××××××××××××××××××    ▄█▀ 
  ▀█▄       ××××××××××××××××××       ▄█▀  
   ▀██          ××××××××××××        ██▀   
     ▀█▄          ××××××          ▄█▀     
       ▀██▄                    ▄██▀       
         ▀▀██▄▄▄          ▄▄▄██▀▀         
             ▀▀▀██████████▀▀▀             
It rests, and the sea sews a seam.
Iceberg Sampler  ╾─█══█─┨  No. 3, size 21
             ▄▄▄██████████▄▄▄             
         ▄▄██▀▀▀+         ▀▀▀██▄▄         
       ▄██▀·      XX    ·    + ▀██▄       
     ▄█▀      · XXXX       ·      ▀█▄     
   ▄██  +       XXXXXX    XXXX    · ██▄   
  ▄█▀     XXXXXXXXXXXXXXXXXXXXXX     ▀█▄    @@ poppy
 ▄█▀━━ ━××××××××××××××××××××××××━ ━━ ━▀█▄ 
 ██     ××××××××××××××××××××××××××     ██ 
██      ××××××××××××××××××××××××××      ██
██    ××××××××××××××××××××××××××××××    ██
██    ××××××××××××××××××××××××××××××    ██
██    ××××××××××××××××××××××××××××××    ██
██    ××××××××××××××××××××××××××××××    ██
 ██     ××××××××××××××××××××××××××     ██ 
 ▀█▄    ××××××××××××××××××××××××××    ▄█▀ 
  ▀█▄       ××××××××××××××××××       ▄█▀  
   ▀██          ××××××××××××        ██▀   
     ▀█▄          ××××××          ▄█▀     
       ▀██▄                    ▄██▀       
         ▀▀██▄▄▄          ▄▄▄██▀▀         
             ▀▀▀██████████▀▀▀             
It rests, and the sea sews a seam.
Iceberg Sampler  ╾─█══█─┨  No. 3, size 21
             ▄▄▄██████████▄▄▄             
         ▄▄██▀▀▀+         ▀▀▀██▄▄         
       ▄██▀·      XX    ·    + ▀██▄       
     ▄█▀      · XXXX       ·      ▀█▄     
   ▄██  +       XXXXXX    XXXX    · ██▄   
  ▄█▀     XXXXXXXXXXXXXXXXXXXXXX     ▀█▄    @@ poppy
 ▄█▀━━ ━××××××××××××××××××××××××━ ━━ ━▀█▄ 
 ██     ××××××××××××××××××××××××××     ██ 
██      ××××××××××××××××××××××××××      ██
██    ××××××××××××××××××××××××××××××    ██
██    ××××××××××××××××××××××××××××××    ██
██    ××××××××××××××××××××××××××××××    ██
██    ××××××××××××××××××××××××××××××    ██
 ██     ××××××××××××××××××××××××××     ██ 
 ▀█▄    ××××××××××××××××××××××××××    ▄█▀ 
  ▀█▄       ××××××××××××××××××       ▄█▀  
   ▀██          ××××××××××××        ██▀   
     ▀█▄          ××××××          ▄█▀     
       ▀██▄                    ▄██▀       
         ▀▀██▄▄▄          ▄▄▄██▀▀         
             ▀▀▀██████████▀▀▀             
It rests, and the sea sews a seam.
