     Iceberg Sampler  ╾─█══█─┨  No. 6
                 ▄▄▄▄██████████▄▄▄▄                 
             ▄▄██▀▀▀            ▀▀▀██▄▄             
          ▄██▀▀     +         ·      ▀▀██▄          
        ▄█▀▀  ·            XX       +   ▀▀█▄        
      ▄█▀         ·        XXXX   ·        ▀█▄      
    ▄██   +      XX      XXXXXXXX         ·  ██▄    
   ▄█▀       XXXXXX    XXXXXXXXXXXX  XX       ▀█▄   
  ▄█▀━ ━━ ━××××××××××××××××××××××××××××××━ ━━ ━▀█▄  
 ▄█▀       ××××××××××××××××××××××××××××××       ▀█▄   @@ poppy
 ██      ××××××××××××××××××××××××××××××××××      ██ 
▄█       ××××××××××××××××××××××××××××××××××       █▄
██       ××××××××××××××××××××××××××××××××××       ██
██     ××××××××××××××××××××××××××××××××××××××     ██
██     ××××××××××××××××××××××××××××××××××××××     ██
██     ××××××××××××××××××××××××××××××××××××××     ██
▀█     ××××××××××××××××××××××××××××××××××××××     █▀
 ██      ××××××××××××××××××××××××××××××××××      ██ 
 ▀█▄       ××××××××××××××××××××××××××××××××     ▄█▀ 
  ▀█▄        ××××××××××××××××××××××××××××      ▄█▀  
   ▀█▄         ××××××××××××××××××××××××       ▄█▀   
    ▀██          ××××××××××××××××            ██▀    
      ▀█▄          ××××××××××××            ▄█▀      
        ▀█▄▄           ××××××           ▄▄█▀        
          ▀██▄▄                      ▄▄██▀          
             ▀▀██▄▄▄            ▄▄▄██▀▀             
                 ▀▀▀▀██████████▀▀▀▀                 
It rests, and the sea sews a seam.
