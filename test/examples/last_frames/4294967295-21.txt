Iceberg Sampler  ╾─█══█─┨  No. 4294967295, size 21
             ▄▄▄██████████▄▄▄             
         ▄▄██▀▀▀·         ▀▀▀██▄▄         
       ▄██▀·            ·    · ▀██▄       
     ▄█▀      +            +      ▀█▄     
   ▄██  ·       XXXXXXXXOOXX      · ██▄   
  ▄█▀         ######XX%%%%%%%%XX     ▀█▄    @@ poppy
 ▄█▀━━ ━━ ━━&&&&&&&&&&&&&&&&&&&&━ ━━ ━▀█▄ 
 ██       %%$$%%××××××××××OO####       ██   ## gold
██~ ~~ ─  ××××$$××××××××××OO××××##── ~~ ██
██        ××××$$××××××××××××OO××××      ██  OO mint
██── ── ××××××$$××××××××××××OO××××××~ ──██
██        ××××$$××××××××××××××OO@@      ██  %% violet
██ ─~ ~~ ~××××$$××××××××××××@@OO ~─ ── ─██
 ██         ××$$××××××××@@@@××××       ██   $$ flame
 ▀█▄~~ ──   ××××$$××@@@@××××××    ── ~▄█▀ 
  ▀█▄             @@  ××××××         ▄█▀    && rose
   ▀██─ ~~                      ~~ ~██▀   
     ▀█▄                          ▄█▀     
       ▀██▄                    ▄██▀       
         ▀▀██▄▄▄          ▄▄▄██▀▀         
             ▀▀▀██████████▀▀▀             
Every way it has ever floated. Yours to keep.
