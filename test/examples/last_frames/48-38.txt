                 Iceberg Sampler  ╾─█══█─┨  No. 48, size 38
                           ▄▄▄▄▄████████████▄▄▄▄▄                           
                      ▄▄███▀▀▀▀              ▀▀▀▀███▄▄                      
                  ▄▄██▀▀                            ▀▀██▄▄                  
               ▄▄██▀          ·             +           ▀██▄▄               
             ▄██▀   +                                ·     ▀██▄             
           ▄█▀                                                ▀█▄           
         ▄█▀              ·        XXXXXXXX       ·             ▀█▄         
       ▄██     ·                   XXXXXX##XXXX              +    ██▄       
      ▄█▀                  XXXXXXXXXXXX##XXXXXXXX                  ▀█▄      
     ██▀                 %%XXXXXXXX####XXXXXXXXXXXX                 ▀██     
    ██━━ ━━ ━━ ━━ ━━ &&&&&&&&&&&&&&&&&&&&&&&&&&&&&&&& ━&&&& ━━ ━━ ━━ ━██    
   ██              ××××××%%××####××××××××××××××××××××××@@××××          ██   
  ██~ ── ── ~~ ~~ ─××××××%%##××××××××××××××××××××××××××@@××××××~~ ── ── ██  
 ▄█▀               ××××××%%××××××××××××××××××××××××××××@@××××××         ▀█▄ 
 ██ ── ─~ ~~ ~─ ── ××####%%××××××××××××××××××××××××××××××@@×××× ── ─~ ~~ ██   @@ poppy
 █▀                ##××××%%××××××××××××××××××××××××××××××@@××××          ▀█ 
██── ~~ ~~ ── ── ~~××××××%%××××××××××××××××××××××××××××××@@××××─ ~~ ~~ ── ██  ## gold
██                   ××××%%××××××××××××××××××××××××××××××@@××             ██
██ ~~ ── ── ~~ ~~ ─  ××××%%××××××××××××××××××××××××××××××    ~ ~~ ── ── ~~██  OO mint
██                 ××××××%%××××××××××××××××××××××××××××                   ██
██─ ── ─~ ~~ ~─  $$$$××××%%××××××××××××××××××××××××××      ~ ~─ ── ─~ ~~ ~██  %% violet
██               ××××$$$$%%××××××××××××××××××××××××                       ██
 █▄─ ~~ ~~ ── ──   ××××××$$$$$$××××××××××××××××××××      ~ ── ── ~~ ~~ ──▄█   $$ flame
 ██                  ××××%%××××$$$$$$××××××××××××××                      ██ 
 ▀█▄~ ── ── ~~ ~~ ─    OO%%OOOOOOOOOO$$$$$$OOOOOOOO    ─ ── ~~ ~~ ── ── ▄█▀   && rose
  ██                       ××××××××××××××××$$$$××××                     ██  
   ██─ ─~ ~~ ~─ ── ─~ ~~         ××××××××××××××$$    ─ ─~ ~~ ~─ ── ─~ ~██   
    ██                             ××××××××××××××                     ██    
     ██▄~~ ── ── ~~ ~~ ── ── ~~ ~~ ──                         ── ~~ ▄██     
      ▀█▄                                                          ▄█▀      
       ▀██─ ~~ ~~ ── ── ~~ ~                                      ██▀       
         ▀█▄                                                    ▄█▀         
           ▀█▄─ ── ─                                          ▄█▀           
             ▀██▄                                          ▄██▀             
               ▀▀██▄                                    ▄██▀▀               
                  ▀▀██▄▄                            ▄▄██▀▀                  
                      ▀▀███▄▄▄▄              ▄▄▄▄███▀▀                      
                           ▀▀▀▀▀████████████▀▀▀▀▀                           
Every way it has ever floated. Yours to keep.
