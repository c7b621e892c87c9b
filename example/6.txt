161  42 216 106 155 145  38  61  44 208  29  49 227  61  39  39
155  38 220 116 166 152  35  54  51 200  30  54 228  69  45  36
148  35 223 127 177 158  32  48  58 191  31  60 228  78  52  34
141  32 226 137 186 165  30  43  66 182  33  66 227  87  61  31
134  30 227 148 196 171  29  38  74 171  36  72 226  97  70  30
127  29 228 158 204 177  28  35  83 160  39  79 223 107  80  29
120  28 228 168 211 183  28  32  93 149  42  87 220 118  91  28
113  28 227 177 217 189  29  30 103 137  46  94 216 128 102  28
