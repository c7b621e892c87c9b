181 228  34 174 164  40 228 204 223  28 180 167  28 212 227 219
187 228  32 164 152  37 227 210 219  29 174 159  28 205 228 216
192 227  29 154 141  34 225 215 214  31 168 151  29 198 228 212
198 225  28 144 129  32 223 219 208  35 161 143  31 190 226 208
202 223  28 133 117  30 220 223 201  40 154 135  34 182 223 204
207 220  29 123 106  29 217 225 193  46 147 127  38 172 219 199
211 217  30 112  94  28 213 227 185  53 141 119  42 163 213 194
215 213  32 102  83  28 208 228 176  61 134 111  47 153 206 189
