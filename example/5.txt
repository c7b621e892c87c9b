206  91 160  40  66  90  83 130  32 224  37  28 189  28  39  77
202  83 169  46  75  96  76 120  29 226  35  28 197  28  34  71
197  76 177  52  86 103  69 111  28 228  32  29 203  30  31  65
192  69 185  59  97 110  63 102  28 228  31  31 209  33  29  60
186  63 192  67 108 117  57  93  29 226  29  33 214  36  28  55
180  57 199  76 120 124  51  84  31 224  28  36 218  41  29  51
174  51 206  86 131 131  46  76  35 220  28  40 222  47  31  46
168  46 211  95 143 138  42  68  39 214  28  44 225  53  34  42
  0   0   0   0   0   0   0   0   0   0   0   0   0   0   0   0
