Iceberg Sampler  ╾─█══█─┨  No. 730, size 21
             ▄▄▄██████████▄▄▄             
         ▄▄██▀▀▀·         ▀▀▀██▄▄         
       ▄██▀·            ·    · ▀██▄       
     ▄█▀      +            +      ▀█▄     
   ▄██  ·         OOXXXX%%        · ██▄   
  ▄█▀     XXXX$$XXXX%%%%XX           ▀█▄    @@ poppy
 ▄█▀━━ ━&&&&&&&&&&&&&&&&&&&&━━ ━━ ━━ ━▀█▄ 
 ██       %%%%$$××××××××OO××××         ██   ## gold
██~ ── ─%%××$$××××××××××××OO××##─ ~~ ~~ ██
██      ××××$$××××××××××××××OO××        ██  OO mint
██── ~~ ××××$$××××××××××××××##OO××  ─ ──██
██      ××××$$××××××××××××××##OO××      ██  %% violet
██ ~~ ~─××$$××××××××××××××××##××OO   ~ ~██
 ██       $$××××××××××××××##××××       ██   $$ flame
 ▀█▄── ─    @@@@@@@@@@@@@@##××××      ▄█▀ 
  ▀█▄       ××××××××××××××##@@       ▄█▀    && rose
   ▀██~ ~~ ── ─         ××##××      ██▀   
     ▀█▄                  ××      ▄█▀     
       ▀██▄ ─~ANN & BO, 2027   ▄██▀       
         ▀▀██▄▄▄          ▄▄▄██▀▀         
             ▀▀▀██████████▀▀▀             
Every way it has ever floated. Yours to keep.
