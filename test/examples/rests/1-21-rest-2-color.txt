[0;1mIceberg Sampler[0m  [0;38;2;226;196;110m╾─█══█─┨[0m  No. 1, size 21
[0;38;2;220;180;116m             ▄▄▄██████████▄▄▄             [0m
[0;38;2;220;180;116m         ▄▄██[0;38;2;220;180;116;48;2;48;58;96m▀▀▀[0;38;2;214;204;160;48;2;48;58;96m·[0;38;2;220;180;116;48;2;48;58;96m         ▀▀▀[0;38;2;220;180;116m██▄▄         [0m
[0;38;2;220;180;116m       ▄██[0;38;2;220;180;116;48;2;48;58;96m▀[0;38;2;214;204;160;48;2;48;58;96m·[0;38;2;220;180;116;48;2;48;58;96m            [0;38;2;214;204;160;48;2;48;58;96m·[0;38;2;220;180;116;48;2;48;58;96m    [0;38;2;214;204;160;48;2;48;58;96m·[0;38;2;220;180;116;48;2;48;58;96m ▀[0;38;2;220;180;116m██▄       [0m
[0;38;2;220;180;116m     ▄█[0;38;2;220;180;116;48;2;48;58;96m▀      [0;38;2;214;204;160;48;2;48;58;96m+[0;38;2;220;180;116;48;2;48;58;96m     [0;1;38;2;250;253;255;48;2;196;200;208m××[0;1;38;2;250;253;255;48;2;189;193;201m××[0;38;2;220;180;116;48;2;48;58;96m   [0;38;2;214;204;160;48;2;48;58;96m+[0;38;2;220;180;116;48;2;48;58;96m      ▀[0;38;2;220;180;116m█▄     [0m
[0;38;2;220;180;116m   ▄██[0;38;2;220;180;116;48;2;48;58;96m  [0;38;2;214;204;160;48;2;48;58;96m·[0;38;2;220;180;116;48;2;48;58;96m     [0;1;38;2;250;253;255;48;2;199;202;210m××××[0;1;38;2;250;253;255;48;2;189;193;201m××[0;1;38;2;250;253;255;48;2;194;198;206m××[0;1;38;2;250;253;255;48;2;189;193;201m××[0;1;38;2;250;253;255;48;2;199;202;210m××××[0;38;2;220;180;116;48;2;48;58;96m      [0;38;2;214;204;160;48;2;48;58;96m·[0;38;2;220;180;116;48;2;48;58;96m [0;38;2;220;180;116m██▄ [0;38;2;178;142;82m  [0m
[0;38;2;220;180;116m  ▄█[0;38;2;220;180;116;48;2;48;58;96m▀       [0;1;38;2;250;253;255;48;2;199;202;210m××××[0;1;38;2;250;253;255;48;2;189;193;201m××[0;1;38;2;250;253;255;48;2;194;198;206m××[0;1;38;2;250;253;255;48;2;189;193;201m××[0;1;38;2;250;253;255;48;2;199;202;210m××××[0;1;38;2;250;253;255;48;2;189;193;201m××[0;1;38;2;255;60;48;48;2;175;45;45m××[0;1;38;2;250;253;255;48;2;189;193;201m××[0;38;2;220;180;116;48;2;48;58;96m     ▀[0;38;2;178;142;82m█▄  [0m  [0;1;38;2;255;60;48;48;2;175;45;45m××[0m poppy
[0;38;2;220;180;116m ▄█[0;38;2;220;180;116;48;2;10;20;42m▀[0;38;2;150;215;240;48;2;10;20;42m━━[0;38;2;220;180;116;48;2;10;20;42m [0;38;2;150;215;240;48;2;10;20;42m━━[0;38;2;220;180;116;48;2;10;20;42m [0;1;38;2;255;212;24;48;2;175;148;29m××××××××××××××××××××××[0;38;2;150;215;240;48;2;10;20;42m━[0;38;2;220;180;116;48;2;10;20;42m [0;38;2;150;215;240;48;2;10;20;42m━━[0;38;2;178;142;82;48;2;10;20;42m [0;38;2;150;215;240;48;2;10;20;42m━[0;38;2;178;142;82;48;2;10;20;42m▀[0;38;2;178;142;82m█▄ [0m
[0;38;2;220;180;116m ██[0;38;2;220;180;116;48;2;10;20;42m       [0;1;38;2;61;134;246;48;2;18;41;128m××[0;1;38;2;61;134;246;48;2;20;45;133m××[0;1;38;2;61;134;246;48;2;14;32;117m××[0;1;38;2;61;134;246;48;2;20;45;133m××[0;1;38;2;61;134;246;48;2;18;41;128m××××[0;1;38;2;61;134;246;48;2;20;45;133m××[0;1;38;2;61;134;246;48;2;14;32;117m××[0;1;38;2;61;134;246;48;2;20;45;133m××[0;1;38;2;255;60;48;48;2;175;45;45m××[0;1;38;2;61;134;246;48;2;18;41;128m××[0;38;2;220;180;116;48;2;10;20;42m  [0;38;2;178;142;82;48;2;10;20;42m     [0;38;2;178;142;82m██ [0m  [0;1;38;2;255;212;24;48;2;175;148;29m××[0m gold
[0;38;2;220;180;116m██[0;38;2;56;116;172;48;2;10;20;42m─[0;38;2;220;180;116;48;2;10;20;42m [0;38;2;56;116;172;48;2;10;20;42m──[0;38;2;220;180;116;48;2;10;20;42m  [0;1;38;2;60;131;244;48;2;16;36;123m××[0;1;38;2;60;131;244;48;2;18;40;128m××[0;1;38;2;60;131;244;48;2;12;28;112m××[0;1;38;2;60;131;244;48;2;18;40;128m××[0;1;38;2;60;131;244;48;2;16;36;123m××××[0;1;38;2;60;131;244;48;2;18;40;128m××[0;1;38;2;60;131;244;48;2;12;28;112m××[0;1;38;2;60;131;244;48;2;18;40;128m××[0;1;38;2;60;131;244;48;2;16;36;123m××[0;1;38;2;255;60;48;48;2;175;45;45m××[0;1;38;2;60;131;244;48;2;18;40;128m××[0;1;38;2;60;131;244;48;2;12;28;112m××[0;1;38;2;60;131;244;48;2;18;40;128m××[0;38;2;178;142;82;48;2;10;20;42m [0;38;2;175;82;98;48;2;10;20;42m─[0;38;2;56;116;172;48;2;10;20;42m─[0;38;2;178;142;82;48;2;10;20;42m [0;38;2;178;142;82m██[0m
[0;38;2;220;180;116m██[0;38;2;220;180;116;48;2;10;20;42m      [0;1;38;2;59;128;242;48;2;12;28;112m××[0;1;38;2;59;128;242;48;2;16;36;122m××[0;1;38;2;59;128;242;48;2;12;28;112m××[0;1;38;2;59;128;242;48;2;20;44;133m××××[0;1;38;2;59;128;242;48;2;12;28;112m××[0;1;38;2;59;128;242;48;2;16;36;122m××[0;1;38;2;59;128;242;48;2;12;28;112m××[0;1;38;2;59;128;242;48;2;20;44;133m××××[0;1;38;2;255;60;48;48;2;175;45;45m××[0;1;38;2;59;128;242;48;2;16;36;122m××[0;1;38;2;59;128;242;48;2;12;28;112m××[0;1;38;2;59;128;242;48;2;20;44;133m××××[0;38;2;178;142;82;48;2;10;20;42m  [0;38;2;178;142;82m██[0m
[0;38;2;220;180;116m██[0;38;2;56;116;172;48;2;10;20;42m~~[0;38;2;220;180;116;48;2;10;20;42m    [0;1;38;2;57;125;240;48;2;16;36;122m××[0;1;38;2;57;125;240;48;2;12;28;112m××[0;1;38;2;57;125;240;48;2;19;44;132m××××[0;1;38;2;57;125;240;48;2;12;28;112m××[0;1;38;2;57;125;240;48;2;16;36;122m××[0;1;38;2;57;125;240;48;2;12;28;112m××[0;1;38;2;57;125;240;48;2;19;44;132m××××[0;1;38;2;57;125;240;48;2;12;28;112m××[0;1;38;2;255;60;48;48;2;175;45;45m××[0;1;38;2;57;125;240;48;2;12;28;112m××[0;1;38;2;57;125;240;48;2;19;44;132m××××[0;38;2;56;116;172;48;2;10;20;42m─[0;38;2;178;142;82;48;2;10;20;42m [0;38;2;56;116;172;48;2;10;20;42m~~[0;38;2;178;142;82m██[0m
[0;38;2;220;180;116m██[0;38;2;220;180;116;48;2;10;20;42m      [0;1;38;2;56;122;238;48;2;17;39;127m××[0;1;38;2;56;122;238;48;2;16;36;122m××××[0;1;38;2;56;122;238;48;2;17;39;127m××[0;1;38;2;56;122;238;48;2;12;28;112m××[0;1;38;2;56;122;238;48;2;17;39;127m××[0;1;38;2;56;122;238;48;2;16;36;122m××××[0;1;38;2;56;122;238;48;2;17;39;127m××[0;1;38;2;56;122;238;48;2;12;28;112m××[0;1;38;2;255;60;48;48;2;175;45;45m××[0;1;38;2;56;122;238;48;2;16;36;122m××[0;38;2;178;142;82;48;2;10;20;42m        [0;38;2;178;142;82m██[0m
[0;38;2;220;180;116m██[0;38;2;220;180;116;48;2;10;20;42m [0;38;2;175;82;98;48;2;10;20;42m~[0;38;2;220;180;116;48;2;10;20;42m    [0;1;38;2;55;119;236;48;2;17;39;127m××××[0;1;38;2;55;119;236;48;2;19;43;132m××[0;1;38;2;55;119;236;48;2;14;32;117m××[0;1;38;2;55;119;236;48;2;19;43;132m××[0;1;38;2;55;119;236;48;2;17;39;127m××××[0;1;38;2;55;119;236;48;2;19;43;132m××[0;1;38;2;55;119;236;48;2;14;32;117m××[0;1;38;2;55;119;236;48;2;19;43;132m××[0;1;38;2;255;60;48;48;2;175;45;45m××[0;1;38;2;55;119;236;48;2;17;39;127m××[0;38;2;178;142;82;48;2;10;20;42m    [0;38;2;56;116;172;48;2;10;20;42m~~[0;38;2;178;142;82;48;2;10;20;42m [0;38;2;56;116;172;48;2;10;20;42m~[0;38;2;178;142;82m██[0m
[0;38;2;220;180;116m ██[0;38;2;220;180;116;48;2;10;20;42m     [0;1;38;2;53;116;234;48;2;15;35;122m××[0;1;38;2;53;116;234;48;2;17;39;127m××[0;1;38;2;53;116;234;48;2;12;28;112m××[0;1;38;2;53;116;234;48;2;17;39;127m××[0;1;38;2;53;116;234;48;2;15;35;122m××××[0;1;38;2;53;116;234;48;2;17;39;127m××[0;1;38;2;53;116;234;48;2;12;28;112m××[0;1;38;2;53;116;234;48;2;17;39;127m××[0;1;38;2;53;116;234;48;2;15;35;122m××[0;1;38;2;255;60;48;48;2;175;45;45m××[0;1;38;2;53;116;234;48;2;17;39;127m××[0;1;38;2;53;116;234;48;2;12;28;112m××[0;38;2;178;142;82;48;2;10;20;42m     [0;38;2;178;142;82m██ [0m
[0;38;2;220;180;116m ▀█[0;38;2;220;180;116;48;2;10;20;42m▄      [0;1;38;2;52;113;232;48;2;15;35;122m××[0;1;38;2;52;113;232;48;2;12;28;112m××[0;1;38;2;52;113;232;48;2;18;42;131m××××[0;1;38;2;52;113;232;48;2;12;28;112m××[0;1;38;2;52;113;232;48;2;15;35;122m××[0;1;38;2;52;113;232;48;2;12;28;112m××[0;1;38;2;52;113;232;48;2;18;42;131m××××[0;1;38;2;255;60;48;48;2;175;45;45m××[0;1;38;2;52;113;232;48;2;15;35;122m××[0;1;38;2;52;113;232;48;2;12;28;112m××[0;38;2;178;142;82;48;2;10;20;42m   [0;38;2;56;116;172;48;2;10;20;42m─[0;38;2;178;142;82;48;2;10;20;42m▄[0;38;2;178;142;82m█▀ [0m
[0;38;2;220;180;116m  ▀█[0;38;2;220;180;116;48;2;10;20;42m▄       [0;1;38;2;51;110;230;48;2;18;41;131m××××[0;1;38;2;51;110;230;48;2;12;28;112m××[0;1;38;2;51;110;230;48;2;15;35;121m××[0;1;38;2;51;110;230;48;2;12;28;112m××[0;1;38;2;51;110;230;48;2;18;41;131m××××[0;1;38;2;51;110;230;48;2;12;28;112m××[0;1;38;2;255;60;48;48;2;175;45;45m××[0;1;38;2;51;110;230;48;2;12;28;112m××[0;38;2;178;142;82;48;2;10;20;42m     ▄[0;38;2;178;142;82m█▀  [0m
[0;38;2;220;180;116m   ▀██[0;38;2;220;180;116;48;2;10;20;42m          [0;38;2;178;142;82;48;2;10;20;42m                    [0;38;2;178;142;82m██▀   [0m
[0;38;2;220;180;116m     ▀█[0;38;2;220;180;116;48;2;10;20;42m▄      [0;38;2;178;142;82;48;2;10;20;42m                    ▄[0;38;2;178;142;82m█▀     [0m
[0;38;2;220;180;116m       ▀██[0;38;2;220;180;116;48;2;10;20;42m▄ [0;38;2;178;142;82;48;2;10;20;42m                   ▄[0;38;2;178;142;82m██▀       [0m
[0;38;2;220;180;116m         ▀[0;38;2;178;142;82m▀██[0;38;2;178;142;82;48;2;10;20;42m▄▄▄          ▄▄▄[0;38;2;178;142;82m██▀▀         [0m
[0;38;2;220;180;116m        [0;38;2;178;142;82m     ▀▀▀██████████▀▀▀             [0m
It rests, and the sea sews a seam.
