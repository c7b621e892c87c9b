128 206  84 225 225  79 211 140 215  68 217 215  57 224 173 227
135 211  76 222 221  73 216 149 220  59 214 211  50 227 184 228
142 215  68 218 216  68 219 158 223  51 210 206  45 228 193 228
149 219  61 213 210  62 222 167 226  44 206 200  40 228 201 228
156 222  54 206 202  57 225 175 228  38 202 195  36 227 209 227
162 225  48 199 194  52 226 183 228  34 197 188  33 225 215 226
169 226  43 192 184  48 228 191 227  30 191 181  30 221 220 224
175 228  38 183 174  44 228 198 226  29 186 174  29 217 224 222
181 228  34 174 164  40 228 204 223  28 180 167  28 212 227 219
187 228  32 164 152  37 227 210 219  29 174 159  28 205 228 216
