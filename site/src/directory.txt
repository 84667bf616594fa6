61:2 130:2 2:2 78:2 44:1 114:2 8:1 73:2 16:2 1:1 28:1 20:2 54:1 110:2 96:2
8:1 26:1 95:2 34:2 19:2 4:2 2:2 3:1 330:1 183:2 87:2 70:1 71:1 39:1 11:2
36:1 36:1 14:2 44:2 31:2 109:1 48:2 90:2 126:1 192:1 81:1 11:2 130:2 10:1 37:2
10:1 3:1 88:2 204:2 26:2 2:2 21:1 5:2 1:2 38:1 17:2 25:2 66:2 17:2 10:2
1:1 99:2 41:2 24:2 0:1 92:2 0:1 14:2 32:2 45:1 6:1 62:1 61:2 11:2 13:2
20:1 64:2 0:2 38:2 212:2 119:2 40:2 30:2 85:2 84:2 2:2 43:2 62:2 8:2 64:1
40:2 27:2 45:2 30:2 34:2 4:1 3:2 78:1 0:1 15:2 28:2 5:2 107:1 9:1 2:1
116:1 160:2 10:1 41:2 131:1 183:2 37:1 92:1 15:2 61:2 42:2 35:2 38:1 8:2 17:2
55:1 26:2 14:1 25:2 21:2 87:1 14:1 9:1 40:2 80:2 129:1 96:2 30:2 4:2 1:2
63:1 30:2 3:2 43:1 24:2 34:2 71:2 48:2 34:2 4:2 21:1 1:2 64:2 134:2 38:1
108:1 28:1 16:1 128:2 132:1 15:2 119:1 80:1 22:2 49:2 71:2 13:2 29:2 50:1 130:2
21:2 80:2 242:2 24:2 32:2 53:2 17:1 214:2 44:1 12:1 45:2 107:2 65:2 63:2 0:2
145:1 6:2 23:2 15:2 109:2 9:1 6:2 2:2 38:1 44:1 40:2 177:1 64:2 42:2 324:1
440:2 11:1 16:2 53:2 30:2 12:2 204:1 138:1 80:2 75:2 13:1 5:2 33:2 8:2 24:1
23:1 76:2 138:2 24:2 44:1 12:2 88:2 93:2 177:1 83:2 11:2 87:1 102:2 72:2 12:2
45:2 6:2 32:2 24:2 67:2 88:1 164:1 15:2 134:1 15:1 58:1 49:2 172:1 32:2 20:2
0:2 22:2 45:2 116:2 11:1 56:2 57:1 18:1 67:1 19:1 72:1 39:2 4:2 78:1 2:2
13:2 45:1 36:1 27:2 16:1 127:1 8:2 23:1 1:1 10:1 93:1 113:2 5:2 105:2 40:2
0:2 10:1 179:2 7:2 2:1 73:1 25:2 102:2 2:1 35:1 47:1 49:2 8:1 11:2 14:2
45:2 131:2 10:2 8:2 137:2 126:1 5:1 108:2 64:1 119:2 4:2 49:1 279:1 25:1 19:2
56:1 48:1 104:2 7:2 77:1 71:2 12:2 102:2 163:2 38:2 123:1 5:1 62:2 49:2 3:2
34:2 36:2 54:2 99:1 130:1 51:2 14:2 0:1 2:2 10:2 178:2 85:2 59:1 55:1 38:2
81:1 110:2 9:2 139:2 151:2 40:2 49:1 25:2 78:2 135:2 16:2 0:2 42:1 79:2 73:1
139:2 25:2 45:2 1:1 34:1 39:1 8:1 0:2 8:2 17:1 193:1 85:1 39:1 55:2 58:2
54:2 10:2 32:2 17:1 202:2 38:2 91:2 52:2 116:2 152:2 128:1 33:2 48:2 95:2 46:2
102:1 56:1 50:2 206:2 75:1 37:1 69:2 331:2 12:2 10:1 119:1 122:2 42:1 32:2 89:2
18:2 153:2 19:2 40:2 91:1 33:2 77:2 109:2 102:1 18:1 37:2 234:2 179:1 1:1 55:2
3:2 124:1 46:1 71:2 30:2 93:1 160:2 49:2 154:2 11:2 19:2 164:1 8:2 44:1 250:2
11:2 1:1 2:2 117:2 16:2 146:1 11:2 176:1 10:1 4:2 6:1 36:2 61:2 81:2 11:2
43:2 1:2 198:2 23:2 130:2 38:2 28:2 18:2 64:2 76:1 35:1 27:2 41:2 20:2 5:1
128:1 130:2 1:2 6:1 205:2 4:1 48:2 46:1 109:2 85:2 5:1 8:1 50:2 5:2 87:1
12:1 25:1 25:2 30:2 31:1 121:1 38:2 19:2 42:1 32:1 23:2 507:2 3:1 184:2 28:1
61:1 6:2 149:2 50:1 53:2 6:2 1:1 92:1 101:2 3:2 36:1 33:2 27:2 24:2 37:2
244:2 229:2 36:1 60:2 40:1 41:1 49:1 19:2 83:1 74:1 11:1 88:2 118:2 110:1 38:1
49:1 54:2 103:2 78:2 141:2 110:2 87:2 156:1 59:1 10:2 23:2 47:2 109:2 74:1 24:2
6:2 4:1 20:1 8:2 23:2 7:2 117:2 1:2 40:2 109:2 27:1 185:2 3:1 107:2 25:2
73:2 71:2 62:1 63:2 7:2 102:2 99:2 78:2 18:2 53:2 19:2 1:2 8:1 14:2 39:2
6:1 18:1 65:1 23:1 92:1 139:1 144:1 16:2 231:2 108:2 108:2 69:2 144:2 15:2 48:2
10:1 59:1 5:2 1:1 122:2 8:2 14:2 0:2 80:2 28:1 58:2 171:2 58:2 5:1 51:2
51:2 37:1 116:1 117:2 4:2 25:2 5:1 23:1 59:2 140:2 92:2 0:2 33:1 114:2 63:2
10:1 22:2 7:1 4:2 3:2 2:1 11:1 28:1 84:2 16:2 27:1 276:1 12:1 53:1 53:1
23:2 18:2 60:2 20:2 24:1 11:2 9:2 1:1 15:2 5:2 11:2 117:2 121:2 59:1 8:2
17:1 17:1 45:1 66:2 16:2 21:2 51:1 7:1 38:2 15:1 8:2 9:2 37:2 109:1 6:2
75:2 27:2 34:2 37:2 70:2 18:2 3:2 68:2 48:1 140:2 26:2 28:2 17:1 59:2 3:2
58:2 186:1 94:2 76:1 123:1 5:1 13:2 52:2 3:2 53:1 47:2 43:2 86:2 11:2 12:2
66:2 15:2 11:2 68:2 146:2 24:1 42:2 87:2 38:1 71:1 170:1 60:2 36:2 2:2 6:2
8:2 52:1 12:2 11:2 21:2 145:1 30:2 50:2 3:2 36:1 249:2 104:2 98:1 29:2 42:2
60:2 50:2 42:2 47:2 92:2 10:2 32:2 89:2 82:1 4:2 54:1 19:1 82:2 116:1 6:2
59:2 40:2 116:1 49:1 4:1 91:2 3:2 65:2 28:2 77:2 44:1 23:1 121:2 11:2 36:1
8:2 26:2 64:2 30:2 12:1 7:1 24:1 118:2 24:1 76:1 12:1 19:2 43:2 14:1 46:1
43:2 30:1 13:2 9:2 4:1 170:2 10:2 39:1 99:1 24:1 111:2 145:2 60:2 80:1 23:1
40:1 14:2 1:1 10:2 66:1 88:2 44:1 4:2 34:2 74:1 25:2 97:2 29:2 55:2 4:2
21:1 21:1 15:2 57:2 16:1 10:2 22:1 143:1 19:2 2:1 18:2 2:1 143:2 75:1 34:2
43:2 32:2 40:1 51:2 21:2 75:2 16:1 211:1 69:2 77:1 34:1 47:2 24:2 86:2 118:1
100:1 58:1 108:1 58:2 238:2 39:2 24:2 4:2 95:2 42:2 7:2 51:2 15:1 15:2 248:2
4:2 140:2 8:2 71:2 139:2 46:2 38:2 15:1 25:2 67:2 3:2 59:1 3:2 33:2 40:2
58:2 30:2 2:1 96:2 11:2 48:2 77:1 29:2 74:2 19:2 77:2 43:2 7:2 94:2 97:2
63:2 13:1 1:1 6:2 23:2 12:2 44:2 10:1 49:2 87:2 169:2 2:1 75:1 26:1 23:2
52:2 4:1 73:2 45:2 97:2 34:1 24:2 45:2 61:2 69:1 51:1 25:2 41:1 265:2 45:2
88:1 17:1 14:1 72:2 72:2 6:2 26:1 77:2 109:2 115:2 42:1 94:1 12:2 25:1 11:1
134:2 7:2 120:1 45:1 184:2 40:1 80:2 19:1 52:1 57:2 116:2 1:2 55:1 17:1 52:2
21:2 4:2 29:2 13:1 59:2 7:2 6:1 37:1 4:2 17:2 61:2 18:2 31:2 94:2 1:1
133:2 30:1 83:2 48:2 163:1 88:2 100:2 21:2 40:2 24:2 24:2 1:2 15:2 32:2 26:1
9:2 96:2 2:2 8:1 58:2 158:2 92:1 38:2 23:1 15:2 28:2 75:2 260:1 2:2 26:2
36:2 22:2 167:2 0:1 44:2 189:2 25:1 34:2 22:2 16:2 2:2 85:2 28:2 35:1 34:2
20:1 42:2 26:1 149:2 275:1 93:2 45:2 37:2 62:1 55:1 15:1 55:2 2:1 44:1 61:2
74:2 102:1 64:1 67:2 14:2 110:2 211:2 7:2 5:1
16:3 17:2 34:2 35:3 29:2 71:3 10:2 1:2 133:2 27:3 38:2 37:2 11:2 16:3 49:3
0:3 59:3 36:2 48:3 67:3 56:3 79:3 137:3 99:3 31:2 43:3 56:3 27:3 1:3 8:2
25:2 413:2 31:3 143:3 9:3 103:3 30:2 71:3 21:3 99:3 14:2 8:3 13:3 68:3 61:3
30:3 223:3 4:2 101:2 49:3 118:3 47:3 67:3 33:3 20:3 0:2 162:2 15:2 27:2 19:2
47:3 8:3 37:3 18:3 33:3 17:3 24:2 90:3 30:2 30:3 71:3 57:2 0:3 19:3 37:2
98:2 11:3 85:3 58:2 27:2 101:3 43:3 15:3 85:2 190:3 86:3 78:3 27:2 25:2 32:2
148:2 45:3 253:3 5:2 3:3 20:3 48:2 35:3 182:3 114:2 28:2 83:2 24:3 26:2 183:2
33:3 139:2 34:3 52:3 62:3 110:3 72:3 1:3 58:2 201:2 20:3 29:3 7:3 12:3 13:3
1:3 74:3 27:3 124:2 49:3 98:2 132:3 25:2 305:2 4:2 67:2 31:3 1:3 77:2 265:3
12:2 74:3 41:3 35:2 39:2 128:2 101:3 42:3 94:3 81:2 137:3 88:2 16:2 19:3 29:3
8:3 22:3 44:3 94:2 21:3 32:3 225:3 110:3 8:3 32:3 50:2 115:3 44:3 38:3 9:3
178:2 180:2 19:3 39:2 30:2 98:3 64:2 375:3 41:3 21:2 49:2 48:3 208:3 28:3 104:3
49:3 1:2 69:3 62:2 63:2 142:3 73:3 44:3 98:2 162:2 5:2 16:3 40:2 172:2 2:3
7:2 105:3 5:2 21:2 16:3 7:2 296:3 84:3 48:3 3:3 132:3 22:3 4:3 195:3 39:3
104:2 179:3 0:2 107:3 33:2 133:3 21:2 5:2 80:3 2:2 13:3 30:3 0:3 14:2 2:3
68:3 95:2 0:3 52:3 0:3 144:3 25:2 19:3 100:2 23:2 1:3 70:3 165:3 78:2 40:2
137:3 100:3 5:3 8:3 133:3 66:3 58:3 155:3 19:3 44:2 1:3 151:2 0:2 118:3 86:3
23:2 44:3 129:3 25:2 18:3 82:2 6:3 113:3 6:2 158:2 18:2 36:3 6:3 36:2 137:2
20:3 76:2 69:3 246:3 82:2 26:3 58:3 49:3 84:3 60:3 4:3 13:2 72:3 15:3 62:2
86:2 32:3 23:3 58:2 15:2 89:3 64:2 5:3 13:2 3:3 56:3 75:3 24:3 20:2 101:3
26:3 58:3 7:2 31:3 11:3 51:2 21:2 0:2 13:3 61:2 21:3 181:3 22:2 43:2 71:2
78:3 37:2 38:2 97:3 38:3 15:2 87:3 11:3 73:3 25:2 52:3 16:3 21:3 9:3 94:2
77:2 58:2 143:3 161:2 0:3 9:2 38:3 175:2 9:3 1:2 27:3 22:3 26:2 25:2 32:3
62:2 0:3 80:3 83:2 104:3 115:3 92:3 96:3 40:3 38:3 124:2 175:2 78:3 30:3 10:3
74:2 0:2 95:3 59:2 176:3 4:2 68:3 30:2 24:2 35:3 38:3 83:3 78:3 89:2 22:3
38:3 83:3 84:3 16:3 77:3 37:2 112:3 75:3 31:2 100:2 124:3 19:3 9:2 222:3 401:2
23:2 189:2 10:3 105:3 28:3 77:2 41:3 230:3 121:3 106:2 19:3 121:3 57:2 115:3 16:3
43:3 18:3 90:3 18:2 76:3 181:2 19:2 81:2 42:3 85:2 88:2 172:3 5:3 89:2 100:3
173:3 71:3 62:3 9:2 133:2 135:2 142:3 16:3 137:3 106:2 0:2 0:3 62:3 15:2 37:2
41:3 60:3 55:2 50:3 4:2 25:2 99:3 88:2 32:3 53:2 68:2 134:3 36:2 31:3 26:3
11:3 85:3 55:3 6:3 42:3 13:2 19:3 51:3 0:3 2:3 95:3 118:3 6:3 51:3 15:3
88:3 158:3 88:2 4:2 47:3 45:2 63:3 32:3 67:3 58:2 1:3 209:2 36:2 11:2 37:3
28:3 44:3 78:3 186:3 19:3 52:3 44:3 49:2 0:3 19:3 152:3 10:3 6:3 31:3 4:3
26:3 24:2 7:3 43:2 40:2 53:2 67:3 39:2 11:2 82:2 235:3 4:3 38:3 28:3 50:3
11:3 15:3 33:2 70:3 4:2 115:2 58:3 104:2 19:2 183:3 72:2 70:3 64:3 53:3 21:2
3:2 45:2 84:2 122:2 30:3 3:3 10:3 74:2 43:3 14:3 98:3 10:2 3:2 25:3 11:3
82:3 38:2 30:2 29:2 6:3 42:3 9:3 63:2 72:2 29:3 60:3 3:2 24:2 111:3 9:2
64:2 26:2 61:3 131:3 226:3 215:3 107:3 34:3 136:2 120:3 39:2 196:2 146:3 12:3 167:3
41:3 39:2 39:3 4:2 17:2 99:3 23:3 52:2 7:2 89:3 42:3 71:3 1:2 35:2 103:3
232:3 59:3 150:2 277:2 35:3 63:3 84:2 1:3 35:2 15:3 39:3 3:3 19:3 91:3 14:3
41:3 86:3 0:3 39:3 13:3 122:3 27:2 4:3 31:2 34:3 86:3 208:3 6:2 24:2 4:2
10:3 28:3 443:3 118:3 65:3 21:2 60:3 12:3 154:3 171:2 180:3 16:2 61:3 8:2 30:3
234:2 0:3 23:3 83:3 64:3 124:3 111:3 19:3 18:2 103:3 157:2 80:3 9:3 64:2 69:3
193:2 61:2 95:2 70:3 28:2 54:2 41:2 4:3 36:2 66:2 51:3 38:2 28:2 18:2 239:3
88:3 3:3 91:2 41:2 0:3 4:3 46:3 23:2 29:2 14:3 21:3 58:2 65:3 28:2 9:3
48:3 11:2 217:3 9:3 32:3 142:2 46:3 3:3 71:3 43:3 32:2 15:2 113:3 19:3 7:2
20:3 122:3 4:3 10:3 86:2 120:2 72:3 42:3 102:2 140:2 109:3 30:2 81:2 16:3 82:3
58:2 18:3 12:3 93:3 9:2 133:2 39:3 3:3 92:3 43:2 109:3 44:3 28:3 17:2 7:3
79:3 3:3 128:3 205:3 21:3 12:3 89:2 72:2 29:2 81:3 35:3 49:3 40:2 0:3 433:3
227:3 68:2 12:2 67:2 11:2 6:3 194:2 89:3 14:3 89:3 57:2 81:2 14:2 11:2 116:3
139:3 57:2 19:3 60:3 3:3 131:2 9:3 54:3 102:3 19:2 0:2 35:2 31:3 37:2 2:2
23:3 1:3 80:3 51:2 10:3 14:3 5:2 191:2 8:3 29:3 1:2 186:2 45:2 8:3 69:2
54:3 233:3 8:3 93:2 360:3 33:2 64:2 2:3 189:3 6:2 11:3 18:2 139:3 95:2 30:2
41:3 11:3 12:3 135:2 4:3 298:3 110:2 73:2 47:2 9:3 95:2 58:3 22:3 56:3 3:2
11:2 359:3 6:3 40:3 223:2 67:3 26:3 90:3 42:3 105:2 11:3 51:3 36:3 16:2 36:3
52:3 56:3 102:3 16:3 58:3 24:2 43:2 70:2 32:3 70:3 7:3 11:3 100:3 36:3 4:2
33:3 72:3 38:3 38:3 169:3 178:3 16:2 71:2 4:3 43:3 12:2 241:3 62:2 43:3 78:2
144:3 107:3 51:2 27:2 15:2 100:3 181:3 15:2 120:3 17:2 38:3 23:3 56:3 48:2 52:2
18:2 2:2 48:2 148:2 22:3 17:3 16:3 40:3 25:3 19:3 19:3 134:3 40:3 74:3 338:3
93:2 15:2 4:3 161:3 22:3 98:2 57:3 101:2 19:2 55:3 58:3 61:3 111:2 4:2 275:3
97:3 60:2 72:2 9:2 31:3 51:3 18:3 18:2 9:3 40:2 17:3 2:2 120:3 6:2 30:3
60:3 198:2 31:2 23:3 59:3 32:3 5:3 14:3 62:3 91:2 2:3 40:3 27:3 8:3 209:3
152:3 71:3 18:2 34:2 37:3 100:2 71:2 107:3 168:3 131:2 1:2 156:2 39:2 2:3 59:3
116:3 64:3 22:2 8:3 105:2 61:2 83:3 32:2 31:2 13:3 31:2 37:3 202:3 53:2 6:3
22:3 43:3 143:3 48:3 44:3 19:3 81:3 57:2 0:3 3:3 66:2 33:3 8:3 9:3 14:3
15:3 94:2 10:3 104:3 55:2 22:3 142:2 60:3 104:3 73:3 2:3 21:3 67:2 131:2 40:2
20:3 42:3 41:3 7:3 58:3 47:3 44:3 42:3 55:2
331:4 281:3 62:4 431:4 231:3 205:3 752:3 41:4 318:2 5:3 51:3 352:4 110:3 93:3 177:2
268:3 43:2 325:2 252:3 319:3 129:4 56:3 133:3 138:3 193:4 280:3 15:4 347:4 38:3 110:4
158:4 342:3 74:4 229:4 703:4 406:4 19:3 11:4 25:4 172:4 28:3 37:3 68:3 153:3 48:3
358:4 263:3 874:3 24:3 276:4 572:4 47:4 5:3 3:4 84:4 467:3 9:4 12:4 6:4 173:3
94:4 142:4 46:2 164:2 57:4 63:3 50:3 502:3 184:3 52:3 258:4 55:3 158:2 51:3 15:4
111:3 136:4 288:4 165:2 188:4 48:3 399:3 12:4 118:2 18:4 11:4 119:4 116:4 332:4 189:3
141:4 543:3 70:3 104:4 249:4 203:4 114:3 27:4 191:2 182:3 53:2 37:3 202:4 546:3 62:4
477:3 519:4 508:3 100:3 879:4 24:3 158:3 41:3 59:3 2:2 383:4 19:4 29:3 2:2 202:3
238:4 94:3 58:4 169:3 93:4 375:4 198:3 142:4 74:3 128:3 11:4 71:4 235:4 259:4 9:4
298:4 8:3 156:4 402:3 48:3 28:4 139:2 326:4 450:3 172:3 33:4 12:4 37:3 433:2 249:4
117:3 253:4 81:3 349:4 187:2 171:4 88:3 96:4 75:4 139:3 29:4 83:4 132:2 99:3 144:4
81:4 262:4 136:4 327:2 30:4 79:4 273:4 15:3 371:4 302:4 81:3 65:4 67:3 71:4 77:4
372:4 157:3 262:3 443:4 80:4 9:4 9:3 83:2 105:3 44:3 198:4 102:4 0:3 189:3 365:4
29:4 78:4 14:4 294:3 15:4 7:4 862:2 1098:4 39:3 364:4 41:3 340:3 979:3 25:4 70:3
519:2 52:3 144:4 43:3 2:3 39:4 417:4 71:3 341:4 352:4 294:4 13:4 200:3 67:2 54:4
132:4 470:3 608:4 245:4 287:4 252:3 178:3 72:4 101:3 59:3 50:4 14:4 103:3 39:4 166:4
226:4 273:3 294:3 60:3 20:3 481:3 71:4 343:3 39:4 207:3 29:4 214:3 98:3 113:3 101:4
29:3 336:4 214:3 47:4 202:2 3:4 231:3 640:3 145:4 5:4 151:2 93:3 654:4 308:4 226:3
596:3 171:3 64:3 374:3 651:2 199:4 309:4 811:3 68:4 27:4 72:3 98:4 111:3 508:3 435:4
212:3 247:4 241:3 19:4 29:4 101:4 287:4 0:3 250:4 279:3 224:4 74:4 131:4 250:3 615:3
101:4 930:4 336:4 269:4 133:4 523:2 80:3 22:2 354:4 132:3 33:4 57:4 84:4 35:3 564:2
479:4 164:2 402:4 299:2 139:3 27:2 24:3 91:3 383:3 474:2 52:3 52:4 28:4 498:3 90:4
228:3 285:4 57:4 66:3 86:4 74:3 77:2 660:4 1526:4 264:4 133:4 229:3 25:4 187:3 137:4
232:4 156:4 248:4 144:4 101:3 100:4 43:2 45:3 83:4 93:4 687:3 255:4 157:3 34:2 167:3
126:3 133:4 55:2 287:3 122:3 152:4 380:4 66:2 166:4 339:3 30:3 132:3 75:2 18:4 7:4
12:3 856:3 60:4 528:3 470:2 5:4 286:4 198:4 199:4 41:3 346:4 525:2 70:4 147:4 15:3
14:4 1306:4 498:3 169:4 162:4 54:3 221:2 167:4 182:3 152:3 229:4 184:3 64:3 369:4 441:4
168:4 45:4 85:3 64:4 132:3 51:3 203:4 439:4 507:3 22:4 42:4 42:3 44:2 231:3 55:4
131:4 101:3 298:4 45:3 74:4 141:4 111:2 403:2 306:3 171:4 78:4 172:3 143:3 361:4 141:4
90:4 298:4 88:4 453:4 50:3 7:4 230:3 363:2 28:4 122:4 68:4 262:3 110:4 12:3 61:3
244:3 82:3 691:4 416:3 1:4 180:4 36:2 173:4 68:3 308:4 32:3 47:3 37:4 81:3 525:3
251:4 13:3 70:3 467:4 572:3 51:2 353:3 212:4 495:3 138:4 10:4 15:4 16:3 32:3 508:2
72:3 52:3 657:4 140:4 200:3 60:3 64:4 263:3 148:4 81:3 486:4 24:4 576:3 100:3 31:4
0:4 136:4 95:4 116:3 38:3 162:4 16:3 10:3 529:3 125:3 143:2 499:4 449:4 133:4 213:4
24:2 242:3 741:4 18:4 11:4 98:4 172:3 0:4 57:3 8:4 275:3 215:4 73:3 81:4 162:3
157:4 263:4 47:4 130:3 100:3 118:4 46:4 784:4 280:4 49:3 42:3 213:3 121:3 38:4 213:4
22:3 1105:4 179:3 169:4 56:4 374:3 247:3 338:3 6:3 43:4 763:3 69:3 405:3 106:4 16:4
173:4 206:4 65:3 29:4 87:4 45:4 599:4 112:3 94:2 262:4 193:3 7:3 78:2 2:3 271:2
61:4 89:3 1:4 160:3 44:4 435:3 46:4 312:3 370:3 361:3 43:4 164:3 317:4 96:4 179:3
153:3 57:3 60:4 15:3 152:3 112:4 296:4 213:4 177:4 290:4 309:3 318:3 128:4 166:4 5:3
134:4 274:3 313:4 578:4 94:4 320:3 159:3 322:4 88:4 147:4 338:4 167:4 278:4 16:4 45:4
1107:3 91:4 139:4 61:4 80:4 165:3 181:4 146:3 109:4 7:4 249:4 111:4 78:4 372:3 127:4
178:3 18:3 20:3 464:4 474:4 164:4 287:4 58:3 273:3 99:4 54:4 152:2 173:3 182:3 463:4
70:4 88:4 56:4 545:3 27:2 497:3 57:2 230:2 8:3 191:4 399:4 367:4 59:3 252:3 7:3
113:4 248:4 170:4 354:3 255:4 438:2 314:4 207:4 3:4 22:3 316:4 781:4 366:4 37:3 439:4
363:4 174:4 350:4 13:3 67:4 6:4 311:4 542:4 126:4 93:3 456:3 177:4 147:3 40:4 48:4
161:4 146:3 29:3 281:3 828:3 416:4 96:4 71:3 181:3 598:4 368:3 159:4 2:4 158:3 543:4
75:4 10:2 78:3 344:2 373:2 14:4 244:4 314:4 10:2 176:4 73:3 79:3 97:4 309:4 26:4
251:4 112:3 612:4 3:4 318:4 34:4 65:4 84:2 360:4 166:4 43:4 164:3 51:3 6:2 482:4
448:4 68:3 80:3 89:3 45:3 166:4 146:3 101:4 32:3 60:3 137:2 27:4 228:4 8:4 13:4
110:3 18:3 145:4 162:3 9:4 579:3 55:3 12:4 186:4 261:3 22:2 72:4 136:4 158:4 143:4
115:4 135:4 145:4 796:4 96:4 253:4 176:4 175:3 11:2 426:4 39:4 167:2 316:4 67:3 316:3
141:4 135:3 125:3 465:4 149:4 184:4 313:3 13:3 259:2 115:4 378:3 339:4 162:3 7:3 3:3
179:2 310:4 137:4 121:3 72:4 288:4 76:4 530:4 143:2 165:4 1103:4 350:4 64:4 78:2 103:4
29:3 79:3 0:4 40:3 42:3 207:4 72:4 19:3 453:4 233:3 331:4 103:3 622:4 498:3 767:3
4:4 60:2 142:3 168:4 50:3 15:3 331:4 11:4 30:4 186:4 173:4 51:3 40:3 24:2 287:4
394:4 42:4 59:4 104:3 60:3 135:3 784:4 87:4 295:3 72:3 387:3 289:4 51:4 154:4 63:4
675:4 79:4 23:2 74:4 40:4 550:2 502:3 78:3 184:3 713:3 94:4 2:4 303:3 457:4 6:3
404:2 289:3 313:3 131:4 103:4 78:4 138:4 220:2 28:4 286:4 120:4 159:4 13:2 902:4 130:4
23:3 71:4 413:3 88:4 67:3 1:4 275:4 42:3 124:3 48:4 496:3 15:4 458:4 113:3 0:4
65:4 108:3 51:4 138:3 319:4 302:4 133:3 130:4 211:2 73:4 538:4 83:4 4:3 434:4 704:2
431:3 432:4 121:3 126:4 329:3 178:4 157:4 59:4 144:4 298:2 128:4 266:4 78:3 522:3 114:2
71:2 65:3 623:3 111:3 157:4 5:4 18:4 68:3 141:4 100:3 573:4 254:3 458:3 95:3 508:3
407:4 232:4 213:4 100:4 77:2 44:4 188:4 56:4 306:4 292:3 323:3 185:4 76:4 111:4 317:4
317:4 446:3 172:3 115:4 48:4 60:4 194:3 132:3 209:3 42:3 74:4 77:3 595:4 78:4 67:4
131:2 69:2 20:3 165:3 250:3 101:4 15:2 126:4 11:4 155:3 188:3 343:3 340:4 352:4 80:4
154:4 354:2 484:3 174:3 72:4 106:4 215:4 44:3 15:2
