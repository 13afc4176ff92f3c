     Iceberg Sampler  ╾─█══█─┨  No. 1, size 26
                 ▄▄▄▄██████████▄▄▄▄                 
             ▄▄██▀▀▀            ▀▀▀██▄▄             
          ▄██▀▀     +  XX     ·      ▀▀██▄          
        ▄█▀▀  ·      XXXX           +   ▀▀█▄        
      ▄█▀         ·  XXXXXX      XXXX      ▀█▄      
    ▄██   +  XX    XXXXXXXXXX  XXXXXX     ·  ██▄    
   ▄█▀     XXXXXX  XXXXXXXXXXXXXXXXXXXX       ▀█▄   
  ▄█▀━ ━━ ━××××××××××××××××××××××××××××××━ ━━ ━▀█▄  
 ▄█▀     ××××××××××××××××××××××××××××××××××     ▀█▄   @@ poppy
 ██      ××××××××××××××××××××××××××××××××××      ██ 
▄█       ××××××××××××××××××××××××××××××××××       █▄
██     ××××××××××××××××××××××××××××××××××××××     ██
██     ××××××××××××××××××××××××××××××××××××××     ██
██     ××××××××××××××××××××××××××××××××××××××     ██
██       ××××××××××××××××××××××××××××××××××××     ██
▀█       ××××××××××××××××××××××××××××××××××       █▀
 ██        ××××××××××××××××××××××××××××××        ██ 
 ▀█▄       ××××××××××××××××××××××××××××         ▄█▀ 
  ▀█▄          ××××××××××××××××××××            ▄█▀  
   ▀█▄             ××××××××××××××             ▄█▀   
    ▀██                ××××××××              ██▀    
      ▀█▄                ××                ▄█▀      
        ▀█▄▄                            ▄▄█▀        
          ▀██▄▄                      ▄▄██▀          
             ▀▀██▄▄▄            ▄▄▄██▀▀             
                 ▀▀▀▀██████████▀▀▀▀                 
It rests, and the sea sews a seam.
     Iceberg Sampler  ╾─█══█─┨  No. 1, size 26
                 ▄▄▄▄██████████▄▄▄▄                 
             ▄▄██▀▀▀            ▀▀▀██▄▄             
          ▄██▀▀     ·         ·      ▀▀██▄          
        ▄█▀▀  ·                     ·   ▀▀█▄        
      ▄█▀         +               +        ▀█▄      
    ▄██   ·            XX  OO             ·  ██▄    
   ▄█▀             XXXX$$$$XXXXXX  @@         ▀█▄   
  ▄█▀ ━━ ━━ ━━ ━━&&&&&&&&&&&&&&&&&&&&&&━━ ━━ ━━▀█▄  
 ▄█▀             ××××OO××××××$$$$××@@××         ▀█▄   @@ poppy
 ██~~ ~~ ── ─  %%OOOO××××××××××××$$@@××~~ ~~ ── ─██ 
▄█           ××OO%%××××××××××××××××$$$$           █▄  ## gold
██~ ~─ ── ─××OO××%%××××××××××××××××@@××  ─ ── ─~ ~██
██           ##××%%××××××××××××××××@@××××         ██  OO mint
██── ── ~~ ~~××##××%%××××××××××××××@@××××── ~~ ~~ ██
██           ××××##%%××××××××××××××@@××××         ██  %% violet
▀█ ~~ ~~ ── ── ××××%%####××××××××××××@@~~ ~~ ── ──█▀
 ██            ××××××%%××####××                  ██   $$ flame
 ▀█▄~─ ── ─~ ~~××─ ××%%××××        ~ ~~ ~─ ── ─~▄█▀ 
  ▀█▄                                          ▄█▀    && rose
   ▀█▄─ ~~ ~~ ── ── ~~          ~~ ~~ ── ── ~~▄█▀   
    ▀██                                      ██▀    
      ▀█▄── ─                          ~~ ~▄█▀      
        ▀█▄▄                            ▄▄█▀        
          ▀██▄▄       FOR IDA        ▄▄██▀          
             ▀▀██▄▄▄            ▄▄▄██▀▀             
                 ▀▀▀▀██████████▀▀▀▀                 
Every way it has ever floated. Yours to keep.
