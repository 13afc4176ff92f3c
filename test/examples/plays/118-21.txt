Iceberg Sampler  ╾─█══█─┨  No. 118, size 21
             ▄▄▄██████████▄▄▄             
         ▄▄██▀▀▀+         ▀▀▀██▄▄         
       ▄██▀·      XX    ·    + ▀██▄       
     ▄█▀      · XXXX       ·      ▀█▄     
   ▄██  +       XXXXXX    XXXX    · ██▄   
  ▄█▀     XXXXXXXXXXXXXXXXXXXXXX     ▀█▄    @@ poppy
 ▄█▀━━ ━××××××××××××××××××××××××××━━ ━▀█▄ 
 ██     ××××××××××××××××××××××××××     ██ 
██      ××××××××××××××××××××××××××      ██
██    ××××××××××××××××××××××××××××××    ██
██    ××××××××××××××××××××××××××××××    ██
██    ××××××××××××××××××××××××××××××    ██
██    ××××××××××××××××××××××××××××××    ██
 ██     ××××××××××××××××××××××××××     ██ 
 ▀█▄      ××××××××××××××××××××××      ▄█▀ 
  ▀█▄       ××××××××××××××××××       ▄█▀  
   ▀██        ××××××××××××××        ██▀   
     ▀█▄                ××××      ▄█▀     
       ▀██▄                    ▄██▀       
         ▀▀██▄▄▄          ▄▄▄██▀▀         
             ▀▀▀██████████▀▀▀             
It rests, and the sea sews a seam.
Iceberg Sampler  ╾─█══█─┨  No. 118, size 21
             ▄▄▄██████████▄▄▄             
         ▄▄██▀▀▀+         ▀▀▀██▄▄         
       ▄██▀·      XX    ·    + ▀██▄       
     ▄█▀      · XXXX       ·      ▀█▄     
   ▄██  +       XXXXXX    XXXX    · ██▄   
  ▄█▀     XXXXXXXXXXXXXXXXXXXXXX     ▀█▄    @@ poppy
 ▄█▀━━ ━××××××××××××××××××××××××××━━ ━▀█▄ 
 ██     ××××××××××××××××××××××××××     ██ 
██      ××××××××××××××××××××××××××      ██
██    ××××××××××××××××××××××××××××××    ██
██    ××××××××××××××××××××××××××××××    ██
██    ××××××××××××××××××××××××××××××    ██
██    ××××××××××××××××××××××××××××××    ██
 ██     ××××××××××××××××××××××××××     ██ 
 ▀█▄      ××××××××××××××××××××××      ▄█▀ 
  ▀█▄       ××××××××××××××××××       ▄█▀  
   ▀██        ××××××××××××××        ██▀   
     ▀█▄                ××××      ▄█▀     
       ▀██▄                    ▄██▀       
         ▀▀██▄▄▄          ▄▄▄██▀▀         
             ▀▀▀██████████▀▀▀             
It rests, and the sea sews a seam.
Iceberg Sampler  ╾─█══█─┨  No. 118, size 21
             ▄▄▄██████████▄▄▄             
         ▄▄██▀▀▀·         ▀▀▀██▄▄         
       ▄██▀·            ·    · ▀██▄       
     ▄█▀      +     XX     +      ▀█▄     
   ▄██  ·         %%XXXX          · ██▄   
  ▄█▀     XXXXOOXXXX%%%%XX  $$XX     ▀█▄    @@ poppy
 ▄█▀ ━━ ━━&&&&&&&&&&&&&&&&&&&&━ ━━ ━━ ▀█▄ 
 ██       ××OO××××××××××××××$$%%       ██   ## gold
██~ ── ─××OO××××××××××××××××$$ ── ~~ ~~ ██
██      OO××##××××××××××××××$$          ██  OO mint
██── ─~     ##××××××××××××××$$@@   ~─ ──██
██          ××##××××××××@@@@$$××        ██  %% violet
██ ~~ ~~ ─  ××××##××××@@××××$$××  ─ ── ~██
 ██           ××××##@@××  ××××         ██   $$ flame
 ▀█▄── ── ~~ ~  @@××##××  ~ ── ── ~~ ~▄█▀ 
  ▀█▄             ××                 ▄█▀    && rose
   ▀██~ ~~ ~─ ── ─~ ~           ~~ ~██▀   
     ▀█▄                          ▄█▀     
       ▀██▄ ── ~~ ~~           ▄██▀       
         ▀▀██▄▄▄          ▄▄▄██▀▀         
             ▀▀▀██████████▀▀▀             
Every way it has ever floated. Yours to keep.
