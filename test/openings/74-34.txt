             Iceberg Sampler  ╾─█══█─┨  No. 74, size 34
                        ▄▄▄▄████████████▄▄▄▄                        
                   ▄▄███▀▀▀              ▀▀▀███▄▄                   
               ▄▄██▀▀      +                   ▀▀██▄▄               
             ▄██▀            XXXX      ·           ▀██▄             
          ▄▄█▀    ·        XXXXXXXX             +     ▀█▄▄          
         ██▀               XXXXXXXX         ·           ▀██         
       ▄█▀   +         · XXXXXXXXXXXX      XXXX           ▀█▄       
     ▄██         XXXX  XXXXXXXXXXXXXXXX  XXXXXXXXXX    ·    ██▄     
    ▄█▀        XXXXXXXXXXXXXXXXXXXXXXXXXXXXXXXXXXXXXX        ▀█▄    
   ▄█▀ ━━ ━━ ××××××××××××××××××××××××××××××××××××××××━ ━━ ━━ ━▀█▄   
  ▄█▀        ××××××××××××××××××××××××××××××××××××××××××        ▀█▄  
  ██         ××××××××××××××××××××××××××××××××××××××××××         ██  
 ██        ××××××××××××××××××××××××××××××××××××××××××××××        ██   @@ poppy
 █▀        ××××××××××××××××××××××××××××××××××××××××××××××        ▀█ 
██       ××××××××××××××××××××××××××××××××××××××××××××××××         ██
██       ××××××××××××××××××××××××××××××××××××××××××××××××××       ██
██       ××××××××××××××××××××××××××××××××××××××××××××××××××       ██
██       ××××××××××××××××××××××××××××××××××××××××××××××××××       ██
██       ××××××××××××××××××××××××××××××××××××××××××××××××××       ██
██       ××××××××××××××××××××××××××××××××××××××××××××××××××       ██
 █▄        ××××××××××××××××××××××××××××××××××××××××××××××        ▄█ 
 ██        ××××××××××××××××××××××××××××××××××××××××××××××        ██ 
  ██       ××××××××××××××××××××××××××××××××××××××××××××         ██  
  ▀█▄        ××××××××××××××××××××××××××××××××××××××××          ▄█▀  
   ▀█▄         ××××××××××××××××××××××××××××××××××××           ▄█▀   
    ▀█▄                ××××××××××××××××××××××××××            ▄█▀    
     ▀██                   ××××××××××××××××××               ██▀     
       ▀█▄                   ××××××××××××××               ▄█▀       
         ██▄                   ××××××××××               ▄██         
          ▀▀█▄                     ××                 ▄█▀▀          
             ▀██▄                                  ▄██▀             
               ▀▀██▄▄                          ▄▄██▀▀               
                   ▀▀███▄▄▄              ▄▄▄███▀▀                   
                        ▀▀▀▀████████████▀▀▀▀                        
It rests, and the sea sews a seam.
