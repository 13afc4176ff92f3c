     Iceberg Sampler  ╾─█══█─┨  No. 6, size 26
                 ▄▄▄▄██████████▄▄▄▄                 
             ▄▄██▀▀▀            ▀▀▀██▄▄             
          ▄██▀▀     +         ·      ▀▀██▄          
        ▄█▀▀  ·            XX       +   ▀▀█▄        
      ▄█▀         ·        XXXX   ·        ▀█▄      
    ▄██   +      XX      XXXXXXXX         ·  ██▄    
   ▄█▀       XXXXXX    XXXXXXXXXXXX  XX       ▀█▄   
  ▄█▀━ ━━ ━××××××××××××××××××××××××××××××━ ━━ ━▀█▄  
 ▄█▀       ××××××××××××××××××××××××××××××       ▀█▄   @@ poppy
 ██      ××××××××××××××××××××××××××××××××××      ██ 
▄█       ××××××××××××××××××××××××××××××××××       █▄
██       ××××××××××××××××××××××××××××××××××       ██
██     ××××××××××××××××××××××××××××××××××××××     ██
██     ××××××××××××××××××××××××××××××××××××××     ██
██     ××××××××××××××××××××××××××××××××××××××     ██
▀█     ××××××××××××××××××××××××××××××××××××××     █▀
 ██      ××××××××××××××××××××××××××××××××××      ██ 
 ▀█▄       ××××××××××××××××××××××××××××××××     ▄█▀ 
  ▀█▄        ××××××××××××××××××××××××××××      ▄█▀  
   ▀█▄         ××××××××××××××××××××××××       ▄█▀   
    ▀██          ××××××××××××××××            ██▀    
      ▀█▄          ××××××××××××            ▄█▀      
        ▀█▄▄           ××××××           ▄▄█▀        
          ▀██▄▄                      ▄▄██▀          
             ▀▀██▄▄▄            ▄▄▄██▀▀             
                 ▀▀▀▀██████████▀▀▀▀                 
It rests, and the sea sews a seam.
