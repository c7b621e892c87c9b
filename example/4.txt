218 208  36  92  73  28 203 228 166  71 127 103  53 142 199 183
221 203  40  82  64  29 197 227 156  81 120  95  60 132 190 177
223 197  44  73  55  30 191 225 146  91 113  87  67 121 180 171
225 191  50  64  48  32 184 223 136 103 106  80  75 110 170 164
227 185  56  57  41  34 177 219 125 114  99  73  83 100 159 158
227 178  63  50  36  36 170 215 114 126  92  66  92  90 147 151
228 170  70  43  32  39 163 210 104 138  86  60 100  81 135 144
228 163  78  38  29  43 155 204  94 149  80  54 110  72 124 137
