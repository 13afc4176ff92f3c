Iceberg Sampler  ╾─█══█─┨  No. 16, size 21
             ▄▄▄██████████▄▄▄             
         ▄▄██▀▀▀·         ▀▀▀██▄▄         
       ▄██▀·            ·    · ▀██▄       
     ▄█▀      +   XX       +      ▀█▄     
   ▄██  ·       OOXXXXXXXX        · ██▄   
  ▄█▀     XXXXOOXXXXXXXXXXXXXX@@XX   ▀█▄    @@ poppy
 ▄█▀━━ ━%%%%%%%%%%%%%%%%%%%%%%%%━ ━━ ━▀█▄ 
 ██     ××××××OO××××××××××××××@@××     ██   ## gold
██~ ── ─××××OO××××××××××××××@@××   ~ ~~ ██
██      ××××OO××××××××××××××@@××××      ██  OO mint
██── ~~ ##OO××××××××××××××××@@××××××─ ──██
██      ××OO##××××××××××××××@@××××      ██  %% violet
██ ~~ ~─  ××××####××××××××@@××××       ~██
 ██     OO××××××××##××××××@@××         ██ 
 ▀█▄── ─  ××××××××××####××@@  ××      ▄█▀ 
  ▀█▄         ××××××××××##           ▄█▀  
   ▀██~         ××    ××            ██▀   
     ▀█▄                          ▄█▀     
       ▀██▄ ─                  ▄██▀       
         ▀▀██▄▄▄          ▄▄▄██▀▀         
             ▀▀▀██████████▀▀▀             
It rests, and the sea sews a seam.
