             Iceberg Sampler  ╾─█══█─┨  No. 75, size 34
                        ▄▄▄▄████████████▄▄▄▄                        
                   ▄▄███▀▀▀              ▀▀▀███▄▄                   
               ▄▄██▀▀      +                   ▀▀██▄▄               
             ▄██▀            XX        ·           ▀██▄             
          ▄▄█▀    ·          XXXX               +     ▀█▄▄          
         ██▀               XXXXXX           ·           ▀██         
       ▄█▀   +         ·   XXXXXXXX          XX           ▀█▄       
     ▄██                 XXXXXXXXXXXX      XXXXXX      ·    ██▄     
    ▄█▀          XXXXXX  XXXXXXXXXXXXXX  XXXXXXXXXX          ▀█▄    
   ▄█▀ ━━ ━━ ━━××××××××××××××××××××××××××××××××××××××━ ━━ ━━ ━▀█▄   
  ▄█▀        ××××××××××××××××××××××××××××××××××××××××××        ▀█▄  
  ██         ××××××××××××××××××××××××××××××××××××××××××         ██  
 ██        ××××××××××××××××××××××××××××××××××××××××××××          ██   @@ poppy
 █▀        ××××××××××××××××××××××××××××××××××××××××××××××        ▀█ 
██         ××××××××××××××××××××××××××××××××××××××××××××××         ██
██         ××××××××××××××××××××××××××××××××××××××××××××××         ██
██       ××××××××××××××××××××××××××××××××××××××××××××××××××       ██
██       ××××××××××××××××××××××××××××××××××××××××××××××××××       ██
██       ××××××××××××××××××××××××××××××××××××××××××××××××××       ██
██       ××××××××××××××××××××××××××××××××××××××××××××××××××       ██
 █▄      ××××××××××××××××××××××××××××××××××××××××××××××××        ▄█ 
 ██        ××××××××××××××××××××××××××××××××××××××××××××          ██ 
  ██       ××××××××××××××××××××××××××××××××××××××××××××         ██  
  ▀█▄        ××××××××××××××××××××××××××××××××××××××××          ▄█▀  
   ▀█▄         ××××××××××××××××××××××××××××××××××××           ▄█▀   
    ▀█▄            ××××××××××××××××××××××××××××××            ▄█▀    
     ▀██               ××××××××××××××××××××××               ██▀     
       ▀█▄                 ××××××××××××××××               ▄█▀       
         ██▄                   ××××××××××               ▄██         
          ▀▀█▄                     ××                 ▄█▀▀          
             ▀██▄                                  ▄██▀             
               ▀▀██▄▄                          ▄▄██▀▀               
                   ▀▀███▄▄▄              ▄▄▄███▀▀                   
                        ▀▀▀▀████████████▀▀▀▀                        
It rests, and the sea sews a seam.
