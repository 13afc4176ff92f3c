             Iceberg Sampler  ╾─█══█─┨  No. 9, size 34
                        ▄▄▄▄████████████▄▄▄▄                        
                   ▄▄███▀▀▀              ▀▀▀███▄▄                   
               ▄▄██▀▀      ·                   ▀▀██▄▄               
             ▄██▀                      ·           ▀██▄             
          ▄▄█▀    ·                             ·     ▀█▄▄          
         ██▀                     XX%%       +           ▀██         
       ▄█▀   ·         +   XX  XX@@@@%%XXXX               ▀█▄       
     ▄██                   XXXX@@XXXX%%XXXXXX          ·    ██▄     
    ▄█▀            XXOOXXXX@@@@XXXXXXXX%%XXXX                ▀█▄    
   ▄█▀━━ ━━ ━━ ━━ ━&&&&&&&&&&&&&&&&&&&&&&&&&&&&&&&&━━ ━━ ━━ ━━▀█▄   
  ▄█▀            ××OO@@××××××××××××××××××%%××××××××            ▀█▄  
  ██── ─~ ~~ ~─ ─@@OO××××××××××××××××××××××%%××××××××─ ─~ ~~ ~─ ██  
 ██            @@××OO××××××××××××××××××××××××%%××××              ██   @@ poppy
 █▀─ ~~ ~~ ── ─××××OO××××××××××××××××××××××××%%××××××~~ ~~ ── ── ▀█ 
██             ××××OO××××××××××××××××××××××××××%%××××             ██  ## gold
██ ~~ ── ── ~  ××××OO××××××××××××××××××××××××××××%%   ── ── ~~ ~~ ██
██             ##××OO××××××××××××××××××××××××××××$$××××           ██  OO mint
██─ ── ─~ ~~ ~─××##OO××××××××××××××××××××××××××$$××%%─ ─~ ~~ ~─ ──██
██             ××OO##××××××××××××××××××××××$$$$××××               ██  %% violet
██── ~~ ~~ ── ─  OO××####××××××××××××××××$$××××××    ~~ ~~ ── ── ~██
 █▄                  ××××##××××××××××××$$××××××××                ▄█   $$ flame
 ██~~ ── ── ~~ ~~ ─    ××××##××××××××$$××××××××××   ~ ── ── ~~ ~~██ 
  ██                     ××××##××××$$××××××××                   ██    && rose
  ▀█▄─ ─~ ~~ ~─ ──       ××  ××$$$$××××××        ~─ ── ─~ ~~ ~─▄█▀  
   ▀█▄                         ××##××  ××                     ▄█▀   
    ▀█▄ ~~ ──                         ── ~~ ~~ ── ── ~~ ~~ ──▄█▀    
     ▀██                                                    ██▀     
       ▀█▄                        ─ ~~ ~~ ── ── ~~ ~~ ── ─▄█▀       
         ██▄                                            ▄██         
          ▀▀█▄                           ─ ─~ ~~ ~─ ──▄█▀▀          
             ▀██▄                                  ▄██▀             
               ▀▀██▄▄      ANN & BO, 2027      ▄▄██▀▀               
                   ▀▀███▄▄▄              ▄▄▄███▀▀                   
                        ▀▀▀▀████████████▀▀▀▀                        
Every way it has ever floated. Yours to keep.
