     Iceberg Sampler  ╾─█══█─┨  No. 1, size 26
                 ▄▄▄▄██████████▄▄▄▄                 
             ▄▄██▀▀▀            ▀▀▀██▄▄             
          ▄██▀▀     +         ·      ▀▀██▄          
        ▄█▀▀  ·                     +   ▀▀█▄        
      ▄█▀         ·        @@     ·        ▀█▄      
    ▄██   +        XXOOXXXX@@XXXX         ·  ██▄    
   ▄█▀           XXOOXXXXXXXX@@XXXX           ▀█▄   
  ▄█▀━━ ━━ ━━ ━$$$$$$$$$$$$$$$$$$$$━━ ━━ ━━ ━━ ▀█▄  
 ▄█▀         ××××××OO××××××××××××@@××××         ▀█▄   @@ poppy
 ██── ── ~~    ××OO××××××××××××××××@@××××××─ ~~ ~██ 
▄█           ××××OO××××××××××××××××@@××××         █▄  ## gold
██─ ~~ ~~ ─××%%OO××××××××××××××××××××@@××~ ~~ ── ─██
██           ××%%××××××××××××××××××××  @@         ██  OO mint
██~~ ~─ ── ─~××OO%%××××××××××××××××      ~─ ── ─~ ██
██         ××OO××××%%%%××××××××××                 ██  %% violet
▀█ ── ── ~~ ~~ ########%%########      ── ── ~~ ~~█▀
 ██              ××××××××%%××××××                ██   $$ flame
 ▀█▄~~ ~~ ── ──    ××××××××%%      ─ ── ~~ ~~ ──▄█▀ 
  ▀█▄                  ××  ××                  ▄█▀  
   ▀█▄─ ── ─~ ~~ ~─ ─           ── ─~ ~~ ~─ ──▄█▀   
    ▀██                                      ██▀    
      ▀█▄~~                            ── ─▄█▀      
        ▀█▄▄                            ▄▄█▀        
          ▀██▄▄                      ▄▄██▀          
             ▀▀██▄▄▄            ▄▄▄██▀▀             
                 ▀▀▀▀██████████▀▀▀▀                 
It rests, and the sea sews a seam.
