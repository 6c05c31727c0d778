// A rough drawing of the Netherlands, in the same kilometers as a depot's spot.

const country = """
  M114,77 119,77 124,84 135,78 155,62 160,52 165,44 173,38 192,29 213,27 224,28 241,23 252,21
  260,23 263,34 274,39 275,44 283,46 283,72 275,89 272,112 252,111 249,122 248,129 267,132
  273,141 271,152 273,157 259,170 248,179 257,186 250,194 228,202 211,194 211,200 197,203
  198,212 208,221 207,228 216,239 216,254 205,269 212,275 197,290 192,289 194,296 202,296
  207,304 201,316 202,322 180,321 176,311 184,299 185,291 190,278 171,270 166,261 149,265
  148,260 141,259 137,251 139,246 135,240 127,250 117,248 121,241 116,239 109,246 101,246
  101,241 91,244 93,253 82,252 68,248 63,243 52,251 44,244 35,245 27,235 35,229 44,228 55,228
  60,234 68,239 73,244 83,244 80,238 69,235 64,229 75,226 71,223 59,224 51,218 44,219 45,212
  62,212 73,219 66,208 55,206 56,203 66,201 68,193 63,186 73,184 83,171 94,155 103,132 107,108
  112,89 Z
  M22,253 34,249 46,255 54,256 63,249 70,254 80,255 75,262 63,270 51,271 50,265 37,261 32,266
  25,266 22,261 Z
  M114,73 114,64 122,52 126,59 124,67 118,72 Z
  M123,49 131,41 139,38 137,41 127,49 Z
  M143,33 146,28 171,23 165,27 152,31 Z
  M175,23 177,20 197,20 190,23 179,26 Z
  M209,21 211,17 226,16 218,20 Z
  """

const neighbors = """
  M-71,296 -10,269 22,253 31,263 65,261 80,255 82,252 99,239 235,117 283,46 286,37 270,33 271,14
  278,13 275,8 292,-3 371,-8 371,383 -71,383 Z
  """

const ijsselmeer = """
  M137,80 155,65 159,70 160,80 157,85 163,89 180,90 173,98 173,110 176,115 163,124 153,134
  141,141 141,147 132,143 138,135 137,125 134,114 137,112 143,114 152,107 151,100 140,98 140,89
  Z
  """

const rivers = """
  M211,200 192,200 175,195 162,196 150,204 131,203 112,214 93,216 70,203
  M203,198 194,186 177,189 156,188 139,183 122,190 97,194 73,185
  M197,188 209,181 214,168 210,154 208,139 204,128 194,120 176,115
  M180,320 180,307 186,291 192,276 200,271 211,253 211,236 199,221 192,211 170,203 153,212
  139,212 119,214
  M141,145 156,153 168,154 175,143 189,132 190,119
  """

pub view Land() {
  <g aria-hidden="true">
    <path class="neighbors" d={neighbors}/>
    <path class="country" d={country}/>
    <path class="lake" d={ijsselmeer}/>
    <path class="rivers" d={rivers}/>
    <text x="22" y="92">"Noordzee"</text>
  </g>
}
