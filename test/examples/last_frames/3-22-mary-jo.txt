 Iceberg Sampler  ╾─█══█─┨  No. 3, size 22
              ▄▄▄██████████▄▄▄              
          ▄▄██▀▀▀·         ▀▀▀██▄▄          
       ▄▄█▀▀             +     ·▀▀█▄▄       
     ▄██▀      ·             ·     ▀██▄     
    ▄█▀ ·        %%%%XXOO          + ▀█▄    
   ██        XXXXXXXX%%XX$$XXXX        ██   
  ██ ━━ ━━ &&&&&&&&&&&&&&&&&&&& ━━ ━━ ━━██    @@ poppy
 ██        ××××OO××××××××%%$$××××        ██ 
▄█▀ ── ──##××OO××××××××××××$$%%××@@~ ~~ ─▀█▄  ## gold
██       ##OO××××××××××××××$$××           ██
██── ─~ ~  ##××××××××××××××$$××@@  ~─ ── ─██  OO mint
██         ××##××××××××××××$$@@××         ██
██ ~~ ~~   ××××##××××××××××$$××××── ── ~~ ██  %% violet
▀█▄        ××××##××××××××××$$××          ▄█▀
 ██ ── ── ~        ××××××@@    ── ~~ ~~ ─██   $$ flame
  ██               ##                   ██  
   ██─~ ~~ ~─ ──           ─ ─~ ~~ ~─ ─██     && rose
    ▀█▄                              ▄█▀    
     ▀██▄── ──                    ─▄██▀     
       ▀▀█▄▄ MARY-JO O'NEIL JR. ▄▄█▀▀       
          ▀▀██▄▄▄          ▄▄▄██▀▀          
              ▀▀▀██████████▀▀▀              
Every way it has ever floated. Yours to keep.
