Iceberg Sampler  ╾─█══█─┨  No. 24, size 21
             ▄▄▄██████████▄▄▄             
         ▄▄██▀▀▀·         ▀▀▀██▄▄         
       ▄██▀·            ·    · ▀██▄       
     ▄█▀      +            +      ▀█▄     
   ▄██  ·       XX  @@$$XXXX      · ██▄   
  ▄█▀       OOXX@@@@XX$$XXXXXX       ▀█▄    @@ poppy
 ▄█▀━━ ━&&&&&&&&&&&&&&&&&&&&&& ━━ ━━ ━▀█▄ 
 ██       @@OO××××××××××××$$××%%××     ██   ## gold
██─ ~~ ~~ ××OO××××××××××××$$%%××××── ── ██
██        ××OO××××××××××××××$$××        ██  OO mint
██~~ ──     OO××××××××××××%%××$$×× ~~ ~~██
██          OO××××××××××××%%××$$××      ██  %% violet
██ ── ─~  ××OO####××××××%%××××    ~ ~─ ─██
 ██             ××######%%××××         ██   $$ flame
 ▀█▄~~ ~~ ──        ××%%####~~ ~~ ── ─▄█▀ 
  ▀█▄                                ▄█▀    && rose
   ▀██               ─ ~~ ~~ ── ── ~██▀   
     ▀█▄                          ▄█▀     
       ▀██▄           ~ ~─ ── ─▄██▀       
         ▀▀██▄▄▄          ▄▄▄██▀▀         
             ▀▀▀██████████▀▀▀             
Every way it has ever floated. Yours to keep.
