             Iceberg Sampler  ╾─█══█─┨  No. 8, size 34
                        ▄▄▄▄████████████▄▄▄▄                        
                   ▄▄███▀▀▀              ▀▀▀███▄▄                   
               ▄▄██▀▀      +                   ▀▀██▄▄               
             ▄██▀                      ·           ▀██▄             
          ▄▄█▀    ·                             +     ▀█▄▄          
         ██▀                     XX         ·           ▀██         
       ▄█▀   +         ·     XXXXXXXX                     ▀█▄       
     ▄██                 ##XXXXXX%%%%XX                ·    ██▄     
    ▄█▀                XX##XX%%%%XXXXXXXXXXXXXXXX            ▀█▄    
   ▄█▀ ━━ ━━ ━━ ━━ ━━ ━&&&&&&&&&&&&&&&&&&&&&&&&&&&& ━━ ━━ ━━ ━▀█▄   
  ▄█▀            ××  %%%%##××××××××××××××××××××××××××          ▀█▄  
  ██── ── ~~ ~~ ─%%$$××##××××××××××××××××××××××××××××─ ── ~~ ~~ ██  
 ██            %%××$$××##××××××××××××××××××××××××××××            ██   @@ poppy
 █▀─ ~~ ~~ ── ─××××××$$##××××××××××××××××××××××××××××~~ ~~ ── ── ▀█ 
██               ××××$$##××××××××××××××××××××××××××××             ██  ## gold
██ ~~ ~─ ── ─~   OO××$$##×××××××××××××××××××××××××××× ~─ ── ─~ ~~ ██
██               ××OO$$##××××××××××××××××××××××××××               ██  OO mint
██~ ── ── ~~ ~~  ××××$$OO××××××××××××××××××××××××      ── ~~ ~~ ──██
██                 ××##$$OO××××××××××××××××××××××                 ██  %% violet
██── ~~ ~~ ── ─    ××##$$××OO××××××××××××××××××××    ~~ ~~ ── ── ~██
 █▄                ××##$$××××OO××××××××××××××××××                ▄█   $$ flame
 ██~~ ~─ ── ─~ ~~  @@##$$@@@@@@OOOO@@@@@@@@@@@@@@~ ~~ ~─ ── ─~ ~~██ 
  ██                 ##××$$××××××××OO××××××××××                 ██    && rose
  ▀█▄─ ── ~~ ~~ ── ─   ××            OO×××××× ~~ ~~ ── ── ~~ ~~▄█▀  
   ▀█▄                                 OO××                   ▄█▀   
    ▀█▄ ~~ ── ──                         ~~ ~~ ── ── ~~ ~~ ──▄█▀    
     ▀██                                                    ██▀     
       ▀█▄                              ~ ~─ ── ─~ ~~ ~─ ─▄█▀       
         ██▄                                            ▄██         
          ▀▀█▄                                   ~~ ──▄█▀▀          
             ▀██▄                                  ▄██▀             
               ▀▀██▄▄      ANN & BO, 2027      ▄▄██▀▀               
                   ▀▀███▄▄▄              ▄▄▄███▀▀                   
                        ▀▀▀▀████████████▀▀▀▀                        
Every way it has ever floated. Yours to keep.
