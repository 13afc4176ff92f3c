     Iceberg Sampler  ╾─█══█─┨  No. 7, size 26
                 ▄▄▄▄██████████▄▄▄▄                 
             ▄▄██▀▀▀            ▀▀▀██▄▄             
          ▄██▀▀     +         ·      ▀▀██▄          
        ▄█▀▀  ·                     +   ▀▀█▄        
      ▄█▀         ·      XX    XX ·        ▀█▄      
    ▄██   +    XXXX##XXXXXXXXXXXXXX       ·  ██▄    
   ▄█▀     XXXXXXXX##XXXXXXXXXXXXXXXXXX       ▀█▄   
  ▄█▀ ━━ ━━OOOOOOOOOOOOOOOOOOOOOOOOOOOOOO ━━ ━━▀█▄  
 ▄█▀       ××××××##××××××××××××××××××××××       ▀█▄   @@ poppy
 ██── ~~ ××××××##×××××××××××××××××××××××× ~~ ~~ ─██ 
▄█         ××××##××××××××××××××××××××××××××       █▄  ## gold
██~ ~~   ××××××##××××××××××××××××××××××××××~─ ── ─██
██       ××××##××××××××××××××××××××××××××××       ██  OO mint
██         ××##×××××××××××××××××××××××××××× ── ~~ ██
██       @@##××××××××××××××××××××××××××××         ██
▀█     ××××##@@@@××××××××××××××××××××××××  ~ ~~ ──█▀
 ██      ##××    @@@@××××××××××××××××××××        ██ 
 ▀█▄             ××××@@@@××××××××××××      ~─ ──▄█▀ 
  ▀█▄            ××××××××@@@@××××××            ▄█▀  
   ▀█▄           ××××××××  ××@@@@××      ── ──▄█▀   
    ▀██            ××××      ××  @@          ██▀    
      ▀█▄          ××                     ~▄█▀      
        ▀█▄▄                            ▄▄█▀        
          ▀██▄▄                      ▄▄██▀          
             ▀▀██▄▄▄            ▄▄▄██▀▀             
                 ▀▀▀▀██████████▀▀▀▀                 
It rests, and the sea sews a seam.
