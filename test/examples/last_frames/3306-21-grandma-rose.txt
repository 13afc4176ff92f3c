Iceberg Sampler  ╾─█══█─┨  No. 3306, size 21
             ▄▄▄██████████▄▄▄             
         ▄▄██▀▀▀·         ▀▀▀██▄▄         
       ▄██▀·            ·    · ▀██▄       
     ▄█▀      +GRANDMA ROSE+      ▀█▄     
   ▄██  ·           XX##          · ██▄   
  ▄█▀         XX%%%%XX##XX  $$       ▀█▄    @@ poppy
 ▄█▀━━ ━━ ━━&&&&&&&&&&&&&&&&&&&&━ ━━ ━▀█▄ 
 ██       ××××××××××××%%%%××$$××       ██   ## gold
██─ ~~ ~××××××××××××××××××%%$$××OO── ── ██
██      ××××××××××××××××××##$$%%××      ██  OO mint
██~~ ─  ××××××××××××××××××##$$××   ~~ ~~██
██        ××××××××××××××××OO$$××        ██  %% violet
██ ── ─   ××××××××××××××××OO$$××  ~ ~─ ─██
 ██       ××××××××××××××OO××$$@@       ██   $$ flame
 ▀█▄~~ ~~ @@@@@@@@@@@@OO@@@@    ~ ── ─▄█▀ 
  ▀█▄       ××××××××OO××××××         ▄█▀    && rose
   ▀██─ ── ~~ ××××OO   ~~ ~~ ── ── ~██▀   
     ▀█▄        OO                ▄█▀     
       ▀██▄ ~─ ─               ▄██▀       
         ▀▀██▄▄▄          ▄▄▄██▀▀         
             ▀▀▀██████████▀▀▀             
Every way it has ever floated. Yours to keep.
