Iceberg Sampler  ╾─█══█─┨  No. 17, size 21
             ▄▄▄██████████▄▄▄             
         ▄▄██▀▀▀·         ▀▀▀██▄▄         
       ▄██▀+            +    · ▀██▄       
     ▄█▀      ·            ·      ▀█▄     
   ▄██  ·         %%XX            + ██▄   
  ▄█▀       XX  XXXX$$$$  XX         ▀█▄    @@ poppy
 ▄█▀ ━━ ━━ ━&&&&&&&&&&&&&&&&&&&&━━ ━━ ▀█▄ 
 ██         ××$$$$××××××%%××××××@@     ██   ## gold
██~ ~~ ─##××$$××××××××××××%%××××  ── ~~ ██
██        $$××××××××××××××××%%@@        ██  OO mint
██~─ ──   ##××××××××××××××××@@%%×× ~~ ~─██
██      ××##××××××××××××××@@××          ██  %% violet
██ ── ~~ ~××##××××××××××××@@OO   ~~ ── ─██
 ██           OOOOOOOOOOOO             ██   $$ flame
 ▀█▄~~ ── ──    ××××××@@    ~~ ── ── ~▄█▀ 
  ▀█▄             ××  @@             ▄█▀    && rose
   ▀██─ ─~ ~~ ~─ ── ─  ~~ ~─ ── ─~ ~██▀   
     ▀█▄                          ▄█▀     
       ▀██▄ ── ─               ▄██▀       
         ▀▀██▄▄▄          ▄▄▄██▀▀         
             ▀▀▀██████████▀▀▀             
Every way it has ever floated. Yours to keep.
