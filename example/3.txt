227 155  87  34  28  46 147 197  84 161  74  49 119  63 112 130
226 147  95  31  28  51 139 190  75 172  68  44 128  55 100 123
225 139 104  29  30  55 131 183  66 182  63  40 138  49  89 116
223 131 114  28  33  60 122 175  58 191  57  36 147  43  79 109
221 123 123  28  37  66 114 166  51 200  53  33 156  38  69 103
218 114 132  30  42  71 106 157  45 208  48  31 165  34  60  96
214 106 142  32  49  77  98 148  39 214  44  29 174  31  52  89
211  98 151  36  57  83  90 139  35 220  41  28 182  29  45  83
