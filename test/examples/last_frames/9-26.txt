     Iceberg Sampler  ╾─█══█─┨  No. 9, size 26
                 ▄▄▄▄██████████▄▄▄▄                 
             ▄▄██▀▀▀            ▀▀▀██▄▄             
          ▄██▀▀     ·         +      ▀▀██▄          
        ▄█▀▀  +                     ·   ▀▀█▄        
      ▄█▀         ·    @@XX##     ·        ▀█▄      
    ▄██   ·      XXXXXXXX##XX  XX         +  ██▄    
   ▄█▀         XXXXXXXX##XX@@XXXXXX$$XX       ▀█▄   
  ▄█▀ ━━ ━━ ━━ &&&&&&&&&&&&&&&&&&&&&&&&━━ ━━ ━━▀█▄  
 ▄█▀       ××OO××##××××××××××××@@××$$××         ▀█▄   @@ poppy
 ██── ── ~~ ~OO##××××××××××××××××@@$$××   ── ~~ ~██ 
▄█       ××××##OO××××××××××××××××××$$××××         █▄  ## gold
██─ ─~ ~~ ~##××OO××××××××××××××××××$$@@@@  ~~ ~─ ─██
██         ××××OO××××××××××××××××××$$××××         ██  OO mint
██~~ ~~ ─  ××××OO××××××××××××××××××$$××%%   ── ── ██
██         ××××××OO××××××××××××××%%$$%%××         ██  %% violet
▀█ ── ── ~~  ××××OO××××××××××%%%%××$$××   ── ~~ ~~█▀
 ██            ××OO××××%%%%%%××××××              ██   $$ flame
 ▀█▄─~ ~~ ~─ ─ ××  %%%%××××××××××××      ~ ~~ ~─▄█▀ 
  ▀█▄              OO××××××××××                ▄█▀    && rose
   ▀█▄~ ── ── ~~ ~                        ~ ──▄█▀   
    ▀██                                      ██▀    
      ▀█▄~                                 ▄█▀      
        ▀█▄▄                            ▄▄█▀        
          ▀██▄▄                      ▄▄██▀          
             ▀▀██▄▄▄            ▄▄▄██▀▀             
                 ▀▀▀▀██████████▀▀▀▀                 
Every way it has ever floated. Yours to keep.
