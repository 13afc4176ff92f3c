             Iceberg Sampler  ╾─█══█─┨  No. 7, size 34
                        ▄▄▄▄████████████▄▄▄▄                        
                   ▄▄███▀▀▀              ▀▀▀███▄▄                   
               ▄▄██▀▀      +                   ▀▀██▄▄               
             ▄██▀                      ·           ▀██▄             
          ▄▄█▀    ·                             +     ▀█▄▄          
         ██▀                                ·           ▀██         
       ▄█▀   +         ·       XXXXXXXX                   ▀█▄       
     ▄██                 XXXXOOOOXXXXXX%%              ·    ██▄     
    ▄█▀              XXXXXXXXXXXXOO%%%%XXXXXX@@              ▀█▄    
   ▄█▀ ━━ ━━ ━━ ━━ &&&&&&&&&&&&&&&&&&&&&&&&&&&&&&━━ ━━ ━━ ━━ ━▀█▄   
  ▄█▀            ××××$$××××%%%%××××××OOOO××××@@××              ▀█▄  
  ██~~ ── ── ~~××××××$$%%%%××××××××××××××OO××@@×××× ~~ ── ── ~~ ██  
 ██            ××××%%$$××××××××××××××××××××OOOO××××              ██   @@ poppy
 █▀─ ── ~~ ~~ ─%%%%××$$××××××××××××××××××××××@@OO××××── ~~ ~~ ── ▀█ 
██             ××××××$$××××××××××××××××××××××@@××OOOO××           ██  ## gold
██ ─~ ~~ ~─ ── ××××××$$××××××××××××××××××××××@@××××××OO~ ~─ ── ─~ ██
██             ××××××$$××××××××××××××××××××××@@××××××××           ██  OO mint
██~ ~~ ── ── ~~  ××××$$××××××××××××××××××××××@@××××××~ ── ── ~~ ~~██
██               ××××$$××××××××××××××××××××××@@××                 ██  %% violet
██── ── ~~ ~~ ── ××××$$××××××××××××××××××××××@@××  ─ ── ~~ ~~ ── ─██
 █▄              ××××$$××××××××××××××××××××××@@                  ▄█   $$ flame
 ██─~ ~~ ~─ ── ─~××~   ××××××××××××××××××××××   ── ─~ ~~ ~─ ── ─~██ 
  ██                     ##################                     ██    && rose
  ▀█▄~ ── ── ~~ ~~ ── ── ~ ××××××××××××××              ── ── ~~▄█▀  
   ▀█▄                                                        ▄█▀   
    ▀█▄ ~~ ~~ ── ── ~~ ~~ ── ── ~                            ▄█▀    
     ▀██                                                    ██▀     
       ▀█▄─ ── ─~ ~~ ~─ ── ─~ ~~ ~                        ▄█▀       
         ██▄                                            ▄██         
          ▀▀█▄~ ~~ ── ── ~~ ~~ ─                      ▄█▀▀          
             ▀██▄                                  ▄██▀             
               ▀▀██▄▄~                         ▄▄██▀▀               
                   ▀▀███▄▄▄              ▄▄▄███▀▀                   
                        ▀▀▀▀████████████▀▀▀▀                        
Every way it has ever floated. Yours to keep.
