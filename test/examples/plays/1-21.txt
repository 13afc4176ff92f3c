Iceberg Sampler  ╾─█══█─┨  No. 1, size 21
             ▄▄▄██████████▄▄▄             
         ▄▄██▀▀▀+         ▀▀▀██▄▄         
       ▄██▀·      XX    ·    + ▀██▄       
     ▄█▀      · XXXXXX     ·      ▀█▄     
   ▄██  +       XXXXXX    XXXX    · ██▄   
  ▄█▀     XXXXXXXXXXXXXXXXXXXXXX     ▀█▄    @@ poppy
 ▄█▀━━ ━××××××××××××××××××××××××××━━ ━▀█▄ 
 ██     ××××××××××××××××××××××××××     ██ 
██      ××××××××××××××××××××××××××      ██
██    ××××××××××××××××××××××××××××××    ██
██    ××××××××××××××××××××××××××××××    ██
██    ××××××××××××××××××××××××××××××    ██
██    ××××××××××××××××××××××××××××      ██
 ██     ××××××××××××××××××××××××××     ██ 
 ▀█▄    ××××××××××××××××××××××××      ▄█▀ 
  ▀█▄       ××××××××××××××××××       ▄█▀  
   ▀██          ××××××××××××        ██▀   
     ▀█▄          ××××××          ▄█▀     
       ▀██▄                    ▄██▀       
         ▀▀██▄▄▄          ▄▄▄██▀▀         
             ▀▀▀██████████▀▀▀             
It rests, and the sea sews a seam.
Iceberg Sampler  ╾─█══█─┨  No. 1, size 21
             ▄▄▄██████████▄▄▄             
         ▄▄██▀▀▀+         ▀▀▀██▄▄         
       ▄██▀·      XX    ·    + ▀██▄       
     ▄█▀      · XXXXXX     ·      ▀█▄     
   ▄██  +       XXXXXX    XXXX    · ██▄   
  ▄█▀     XXXXXXXXXXXXXXXXXXXXXX     ▀█▄    @@ poppy
 ▄█▀━━ ━××××××××××××××××××××××××××━━ ━▀█▄ 
 ██     ××××××××××××××××××××××××××     ██ 
██      ××××××××××××××××××××××××××      ██
██    ××××××××××××××××××××××××××××××    ██
██    ××××××××××××××××××××××××××××××    ██
██    ××××××××××××××××××××××××××××××    ██
██    ××××××××××××××××××××××××××××      ██
 ██     ××××××××××××××××××××××××××     ██ 
 ▀█▄    ××××××××××××××××××××××××      ▄█▀ 
  ▀█▄       ××××××××××××××××××       ▄█▀  
   ▀██          ××××××××××××        ██▀   
     ▀█▄          ××××××          ▄█▀     
       ▀██▄                    ▄██▀       
         ▀▀██▄▄▄          ▄▄▄██▀▀         
             ▀▀▀██████████▀▀▀             
It rests, and the sea sews a seam.
Iceberg Sampler  ╾─█══█─┨  No. 1, size 21
             ▄▄▄██████████▄▄▄             
         ▄▄██▀▀▀·         ▀▀▀██▄▄         
       ▄██▀+            +    · ▀██▄       
     ▄█▀      ·            ·      ▀█▄     
   ▄██  ·         XXXX@@%%        + ██▄   
  ▄█▀         XXXX@@@@XX%%XXXXXX     ▀█▄    @@ poppy
 ▄█▀━━ ━━ ━━&&&&&&&&&&&&&&&&&&&&━ ━━ ━▀█▄ 
 ██       ××××@@××××××××××%%××         ██   ## gold
██─ ── ~  ##@@××××××××××××××%%××$$~~ ── ██
██        @@##××××××××××××××%%$$××      ██  OO mint
██~~ ~~   ××##××××××××××××××$$%%   ── ~~██
██        ××××##××××××××××$$××%%××      ██  %% violet
██ ~─ ──    ××××##××××××$$××OOOO  ~ ~~ ~██
 ██         ××××××##OOOO$$OO××         ██   $$ flame
 ▀█▄── ~~     OO  OO##$$××××  ××~ ~~ ─▄█▀ 
  ▀█▄               $$  ××           ▄█▀    && rose
   ▀██~ ── ── ~~ ~~  ─ ── ~~ ~~ ── ─██▀   
     ▀█▄                          ▄█▀     
       ▀██▄ ~                 ─▄██▀       
         ▀▀██▄▄▄          ▄▄▄██▀▀         
             ▀▀▀██████████▀▀▀             
Every way it has ever floated. Yours to keep.
