     Iceberg Sampler  ╾─█══█─┨  No. 9, size 26
                 ▄▄▄▄██████████▄▄▄▄                 
             ▄▄██▀▀▀            ▀▀▀██▄▄             
          ▄██▀▀     ·         +      ▀▀██▄          
        ▄█▀▀  +                     ·   ▀▀█▄        
      ▄█▀         ·  XXXX  ##     ·        ▀█▄      
    ▄██   ·      XXXXXXXXXXXX##           +  ██▄    
   ▄█▀         XXXXXXXXXXXXXX##XXXXXXXX       ▀█▄   
  ▄█▀━ ━━ ━━ ━━OOOOOOOOOOOOOOOOOOOOOOOO ━━ ━━ ━▀█▄  
 ▄█▀       ××××××××××××××××××××##××××××         ▀█▄   @@ poppy
 ██~~ ~─ ××××××××××××××××××××××##××××××   ~─ ── ─██ 
▄█         ××××××××××××××××××××××##××××××         █▄  ## gold
██~ ── ──××××××××××××××××××××××××##××××××  ── ~~ ~██
██       ××××××××××××××××××××××××××##××           ██  OO mint
██── ~~ ~  ××××××××××××××××××××××××##@@@@      ── ██
██       ××××××××××××××××××××××××@@@@##××         ██
▀█ ~~ ~─   ××××××××××××××××××××@@××××##××         █▀
 ██        ××××××××××××××××@@@@××××    ##        ██ 
 ▀█▄── ── ~~   ××××××××@@@@××××××××             ▄█▀ 
  ▀█▄          ××××××@@××××××××××××            ▄█▀  
   ▀█▄~ ~~ ── ─××@@@@××××  ××××               ▄█▀   
    ▀██          ××  ××××                    ██▀    
      ▀█▄                                  ▄█▀      
        ▀█▄▄                            ▄▄█▀        
          ▀██▄▄                      ▄▄██▀          
             ▀▀██▄▄▄            ▄▄▄██▀▀             
                 ▀▀▀▀██████████▀▀▀▀                 
It rests, and the sea sews a seam.
