     Iceberg Sampler  ╾─█══█─┨  No. 7, size 26
                 ▄▄▄▄██████████▄▄▄▄                 
             ▄▄██▀▀▀            ▀▀▀██▄▄             
          ▄██▀▀     ·         ·      ▀▀██▄          
        ▄█▀▀  ·                     ·   ▀▀█▄        
      ▄█▀         +  XXXX  OO     +        ▀█▄      
    ▄██   ·          %%%%OOXXXX  XX       ·  ██▄    
   ▄█▀         XXXXXXOOXX%%%%XXXXXX$$XX       ▀█▄   
  ▄█▀━ ━━ ━━ ━━&&&&&&&&&&&&&&&&&&&&&&&&&&━ ━━ ━▀█▄  
 ▄█▀         ##××OO××××××××××××××%%$$%%××       ▀█▄   @@ poppy
 ██─~ ~~ ~─ ─##OO××××××××××××××××××$$××─~ ~~ ~─ ─██ 
▄█           OO##××××××××××××××××××$$××           █▄  ## gold
██~ ~~ ── ─OO××##××××××××××××××××××$$××  ~ ── ── ~██
██         ××××##××××××××××××××××××$$××××         ██  OO mint
██── ── ~~ ××××××##××××××××××××××××$$××××── ~~ ~~ ██
██           ××××##××××××××××××××××$$@@@@         ██  %% violet
▀█ ─~ ~~ ~─ ─  ××##  ××××××××××@@@@$$─ ─~ ~~ ~─ ──█▀
 ██                      @@@@@@××××$$            ██   $$ flame
 ▀█▄~~ ── ── ~~            ××××      ~~ ~~ ── ──▄█▀ 
  ▀█▄                                          ▄█▀    && rose
   ▀█▄─ ~~ ~~ ──                ~~ ~~ ── ── ~~▄█▀   
    ▀██                                      ██▀    
      ▀█▄                  ─~ ~~ ~─ ── ─~ ~▄█▀      
        ▀█▄▄                            ▄▄█▀        
          ▀██▄▄           ~ ~~ ── ── ▄▄██▀          
             ▀▀██▄▄▄            ▄▄▄██▀▀             
                 ▀▀▀▀██████████▀▀▀▀                 
Every way it has ever floated. Yours to keep.
