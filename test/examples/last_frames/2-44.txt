                       Iceberg Sampler  ╾─█══█─┨  No. 2, size 44
                                 ▄▄▄▄██████████████▄▄▄▄                                 
                           ▄▄███▀▀▀▀                ▀▀▀▀███▄▄                           
                       ▄▄██▀▀                              ▀▀██▄▄                       
                   ▄▄██▀▀          ·                           ▀▀██▄▄                   
                 ▄██▀                              +               ▀██▄                 
              ▄██▀     +                                      ·       ▀██▄              
            ▄██▀                                                        ▀██▄            
          ▄██▀                ·                           ·               ▀██▄          
         ▄█▀     ·             XX                      XX                   ▀█▄         
       ▄██                     XXXXXX            XXXXXX@@XX            +      ██▄       
      ▄█▀                  XXXXXXXXXXXX  XX  XXXXXXXXXX@@XX                    ▀█▄      
     ▄█▀             XXXXXXXXXXXXXXXXXXXXXXXXXXXXXXXXXXXX@@XXXXXX               ▀█▄     
    ▄█▀ ━━ ━━ ━━ ━━ ━&&&&&&&&&&&&&&&&&&&&&&&&&&&&&&&&&&&&&&&&&&&&&& ━━ ━━ ━━ ━━ ━▀█▄    
   ▄█▀             ××××××××××××××××××××××××××××××××××××××××@@××OO                 ▀█▄   
  ▄█▀~ ~~ ── ── ~~ ××××××××××××××××××××××××××××××××××××××××@@××OO~ ~~ ── ── ~~ ~~ ─▀█▄  
  ██             ××××××××××××××××××××××××××××××××××××××××××××@@OO                   ██  
 ▄█~ ~─ ── ─~ ~~ ××××××××××××××××××××××××××××××××××××××××××××OO×××× ── ─~ ~~ ~─ ── ─~█▄ 
 ██              %%××××××××××××××××××××××××××××××××××××××××××OO@@××                  ██   @@ poppy
▄█ ── ── ~~ ~~ ──××%%××××××××××××××××××××××××××××××××××××××××OO@@××─ ~~ ~~ ── ── ~~ ~~█▄
██               ××××%%××××××××××××××××××××××××××××××××××××OO××××@@××                 ██  ## gold
██─ ~~ ~~ ── ── ~××××%%××××××××××××××××××××××××××××××××××××OO××××@@×× ── ── ~~ ~~ ── ─██
██               ××××××%%××××××××××××××××××××××××××××××××OO××××××××$$$$               ██  OO mint
██~~ ~─ ── ─~ ~~ ~─××××××%%××××××××××××××××××××××××××××××OO××××××$$@@─ ─~ ~~ ~─ ── ─~ ██
██                   ××××××%%××××××××××××××××××××××××××××OO××$$$$××@@                 ██  %% violet
██ ── ── ~~ ~~ ── ── ××××××%%××××××××××××××××××××××××××OO××$$××××  ─ ~~ ~~ ── ── ~~ ~~██
▀█                         ××%%××××××××××××××××××××××××$$$$##########                 █▀  $$ flame
 ██ ~~ ~~ ── ── ~~ ~~ ──     ××%%××××××××××××××××####$$OO##××××××××~~ ── ── ~~ ~~ ── ██ 
 ▀█                            %%××××××##########$$$$OO××××××××××××                  █▀   && rose
  ██ ~─ ── ─~ ~~ ~─ ── ─~ ~~     %%####××××××××$$××××OO××××××××~ ~─ ── ─~ ~~ ~─ ── ─██  
  ▀█▄                            ××%%××××××$$$$××××××OO××                          ▄█▀  
   ▀█▄── ~~ ~~ ── ── ~~ ~~ ── ── ~~××%%××$$××××××××OO××××         ── ~~ ~~ ── ── ~▄█▀   
    ▀█▄                                $$  ××××××××OO××                          ▄█▀    
     ▀█▄~ ── ── ~~ ~~ ── ── ~~ ~~ ──       ××××××OO          ── ~~ ~~ ── ── ~~ ~▄█▀     
      ▀█▄                                  ××  ××                              ▄█▀      
       ▀██ ─~ ~~ ~─ ── ─~ ~                          ~─ ── ─~ ~~ ~─ ── ─~ ~~ ~██▀       
         ▀█▄                                                                ▄█▀         
          ▀██▄ ── ──                                      ~ ~~ ── ── ~~ ~~▄██▀          
            ▀██▄                                                        ▄██▀            
              ▀██▄                                                 ~~ ▄██▀              
                 ▀██▄                                              ▄██▀                 
                   ▀▀██▄▄                                      ▄▄██▀▀                   
                       ▀▀██▄▄                              ▄▄██▀▀                       
                           ▀▀███▄▄▄▄                ▄▄▄▄███▀▀                           
                                 ▀▀▀▀██████████████▀▀▀▀                                 
Every way it has ever floated. Yours to keep.
