 Iceberg Sampler  ╾─█══█─┨  No. 0, size 22
              ▄▄▄██████████▄▄▄              
          ▄▄██▀▀▀+         ▀▀▀██▄▄          
       ▄▄█▀▀             ·     +▀▀█▄▄       
     ▄██▀      ·   XX        ·     ▀██▄     
    ▄█▀ +        XXXXXX      XX    · ▀█▄    
   ██        XX  XXXXXXXX  XXXX        ██   
  ██━━ ━━ ━×××××××××××××××××××××× ━━ ━━ ██    @@ poppy
 ██      ××××××××××××××××××××××××××      ██ 
▄█▀      ××××××××××××××××××××××××××      ▀█▄
██     ××××××××××××××××××××××××××××××     ██
██     ××××××××××××××××××××××××××××××     ██
██     ××××××××××××××××××××××××××××××     ██
██     ××××××××××××××××××××××××××××××     ██
▀█▄    ××××××××××××××××××××××××××××××    ▄█▀
 ██      ××××××××××××××××××××××××××      ██ 
  ██       ××××××××××××××××××××××       ██  
   ██        ××××××××××××××××××        ██   
    ▀█▄          ××××××××××××        ▄█▀    
     ▀██▄          ××××××××        ▄██▀     
       ▀▀█▄▄       ××××         ▄▄█▀▀       
          ▀▀██▄▄▄          ▄▄▄██▀▀          
              ▀▀▀██████████▀▀▀              
It rests, and the sea sews a seam.
 Iceberg Sampler  ╾─█══█─┨  No. 0, size 22
              ▄▄▄██████████▄▄▄              
          ▄▄██▀▀▀+         ▀▀▀██▄▄          
       ▄▄█▀▀             ·     +▀▀█▄▄       
     ▄██▀      ·   XX        ·     ▀██▄     
    ▄█▀ +        XXXXXX      XX    · ▀█▄    
   ██        XX  XXXXXXXX  XXXX        ██   
  ██━━ ━━ ━×××××××××××××××××××××× ━━ ━━ ██    @@ poppy
 ██      ××××××××××××××××××××××××××      ██ 
▄█▀      ××××××××××××××××××××××××××      ▀█▄
██     ××××××××××××××××××××××××××××××     ██
██     ××××××××××××××××××××××××××××××     ██
██     ××××××××××××××××××××××××××××××     ██
██     ××××××××××××××××××××××××××××××     ██
▀█▄    ××××××××××××××××××××××××××××××    ▄█▀
 ██      ××××××××××××××××××××××××××      ██ 
  ██       ××××××××××××××××××××××       ██  
   ██        ××××××××××××××××××        ██   
    ▀█▄          ××××××××××××        ▄█▀    
     ▀██▄          ××××××××        ▄██▀     
       ▀▀█▄▄       ××××         ▄▄█▀▀       
          ▀▀██▄▄▄          ▄▄▄██▀▀          
              ▀▀▀██████████▀▀▀              
It rests, and the sea sews a seam.
 Iceberg Sampler  ╾─█══█─┨  No. 0, size 22
              ▄▄▄██████████▄▄▄              
          ▄▄██▀▀▀+         ▀▀▀██▄▄          
       ▄▄█▀▀             ·     +▀▀█▄▄       
     ▄██▀      ·   XX        ·     ▀██▄     
    ▄█▀ +        XXXXXX      XX    · ▀█▄    
   ██        XX  XXXXXXXX  XXXX        ██   
  ██━━ ━━ ━×××××××××××××××××××××× ━━ ━━ ██    @@ poppy
 ██      ××××××××××××××××××××××××××      ██ 
▄█▀      ××××××××××××××××××××××××××      ▀█▄
██     ××××××××××××××××××××××××××××××     ██
██     ××××××××××××××××××××××××××××××     ██
██     ××××××××××××××××××××××××××××××     ██
██     ××××××××××××××××××××××××××××××     ██
▀█▄    ××××××××××××××××××××××××××××××    ▄█▀
 ██      ××××××××××××××××××××××××××      ██ 
  ██       ××××××××××××××××××××××       ██  
   ██        ××××××××××××××××××        ██   
    ▀█▄          ××××××××××××        ▄█▀    
     ▀██▄          ××××××××        ▄██▀     
       ▀▀█▄▄       ××××         ▄▄█▀▀       
          ▀▀██▄▄▄          ▄▄▄██▀▀          
              ▀▀▀██████████▀▀▀              
It rests, and the sea sews a seam.
