     Iceberg Sampler  ╾─█══█─┨  No. 8, size 26
                 ▄▄▄▄██████████▄▄▄▄                 
             ▄▄██▀▀▀            ▀▀▀██▄▄             
          ▄██▀▀     +         ·      ▀▀██▄          
        ▄█▀▀  ·      XXXX           +   ▀▀█▄        
      ▄█▀         ·  XXXXXX       ·        ▀█▄      
    ▄██   +        XXXXXXXX        XX     ·  ██▄    
   ▄█▀         XX  XXXXXXXXXX    XXXXXX       ▀█▄   
  ▄█▀━ ━━ ━××××××××××××××××××××××××××××××━ ━━ ━▀█▄  
 ▄█▀       ××××××××××××××××××××××××××××××       ▀█▄   @@ poppy
 ██      ××××××××××××××××××××××××××××××××××      ██ 
▄█       ××××××××××××××××××××××××××××××××××       █▄
██       ××××××××××××××××××××××××××××××××××       ██
██     ××××××××××××××××××××××××××××××××××××××     ██
██     ××××××××××××××××××××××××××××××××××××××     ██
██     ××××××××××××××××××××××××××××××××××××××     ██
▀█     ××××××××××××××××××××××××××××××××××××××     █▀
 ██      ××××××××××××××××××××××××××××××××××      ██ 
 ▀█▄     ××××××××××××××××××××××××××××××××       ▄█▀ 
  ▀█▄      ××××××××××××××××××××××××××××        ▄█▀  
   ▀█▄       ××××××××××××××××××××××××         ▄█▀   
    ▀██            ××××××××××××××××××        ██▀    
      ▀█▄              ××××××××××××        ▄█▀      
        ▀█▄▄             ××××           ▄▄█▀        
          ▀██▄▄                      ▄▄██▀          
             ▀▀██▄▄▄            ▄▄▄██▀▀             
                 ▀▀▀▀██████████▀▀▀▀                 
It rests, and the sea sews a seam.
