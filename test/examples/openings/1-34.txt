             Iceberg Sampler  ╾─█══█─┨  No. 1, size 34
                        ▄▄▄▄████████████▄▄▄▄                        
                   ▄▄███▀▀▀              ▀▀▀███▄▄                   
               ▄▄██▀▀      +                   ▀▀██▄▄               
             ▄██▀            XX        ·           ▀██▄             
          ▄▄█▀    ·        XXXXXX               +     ▀█▄▄          
         ██▀               XXXXXXXX         ·           ▀██         
       ▄█▀   +         · XXXXXXXXXX          XX           ▀█▄       
     ▄██                 XXXXXXXXXXXX      XXXXXX      ·    ██▄     
    ▄█▀          XXXX  XXXXXXXXXXXXXXXXXX  XXXXXXXX          ▀█▄    
   ▄█▀ ━━ ━━ ━━×××××× ━××××××××××××××××××××××××××××××━ ━━ ━━ ━▀█▄   
  ▄█▀        ××××××××××××××××××××××××××××××××××××××××××        ▀█▄  
  ██         ××××××××××××××××××××××××××××××××××××××××××         ██  
 ██          ××××××××××××××××××××××××××××××××××××××××××          ██   @@ poppy
 █▀        ××××××××××××××××××××××××××××××××××××××××××××××        ▀█ 
██         ××××××××××××××××××××××××××××××××××××××××××××××         ██
██       ××××××××××××××××××××××××××××××××××××××××××××××××         ██
██       ××××××××××××××××××××××××××××××××××××××××××××××××××       ██
██       ××××××××××××××××××××××××××××××××××××××××××××××××××       ██
██       ××××××××××××××××××××××××××××××××××××××××××××××××××       ██
██       ××××××××××××××××××××××××××××××××××××××××××××××××××       ██
 █▄      ××××××××××××××××××××××××××××××××××××××××××××××××        ▄█ 
 ██      ××××××××××××××××××××××××××××××××××××××××××××××××        ██ 
  ██       ××××××××××××××××××××××××××××××××××××××××××××         ██  
  ▀█▄      ××××××××××××××××××××××××××××××××××××××××××××        ▄█▀  
   ▀█▄       ××××××××××××××××××××××××××××××××××××××××         ▄█▀   
    ▀█▄          ××××××××××××××××××××××××××××××××            ▄█▀    
     ▀██             ××××××××××××××××××××××××××             ██▀     
       ▀█▄               ××××××××××××××××××××             ▄█▀       
         ██▄               ××××××××××××××××             ▄██         
          ▀▀█▄                 ××××××                 ▄█▀▀          
             ▀██▄                                  ▄██▀             
               ▀▀██▄▄                          ▄▄██▀▀               
                   ▀▀███▄▄▄              ▄▄▄███▀▀                   
                        ▀▀▀▀████████████▀▀▀▀                        
It rests, and the sea sews a seam.
