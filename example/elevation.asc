ncols 40
nrows 28
xllcorner 1652000
yllcorner 5421000
cellsize 10
NODATA_value -9999
271.9 271.1 270.3 269.5 268.8 268.1 267.6 267.2 267.0 267.0 267.2 267.6 268.2 269.2 270.6 272.7 276.3 281.9 289.9 299.1 307.5 312.2 311.9 307.4 301.1 295.5 291.9 290.3 290.1 290.5 291.1 291.7 292.2 292.6 292.9 293.0 293.1 293.0 292.8 292.5
267.9 266.9 266.0 265.1 264.2 263.4 262.8 262.4 262.1 262.0 262.2 262.6 263.3 264.2 265.6 267.8 271.3 276.7 284.3 293.2 301.2 306.0 306.0 302.1 296.5 291.5 288.4 287.1 287.0 287.5 288.2 288.8 289.4 289.8 290.0 290.2 290.1 290.0 289.7 289.3
263.4 262.3 261.2 260.1 259.2 258.3 257.6 257.1 256.7 256.6 256.8 257.2 257.9 258.9 260.3 262.5 265.9 271.1 278.3 286.8 294.5 299.2 299.6 296.3 291.3 287.0 284.3 283.3 283.4 284.0 284.8 285.5 286.0 286.4 286.7 286.7 286.6 286.4 286.0 285.5
258.4 257.2 255.9 254.8 253.7 252.7 251.9 251.3 251.0 250.8 251.0 251.4 252.1 253.1 254.5 256.7 260.0 265.0 271.9 280.0 287.4 292.0 292.7 290.0 285.7 281.9 279.7 279.0 279.3 280.0 280.9 281.6 282.2 282.6 282.8 282.8 282.7 282.3 281.8 281.2
253.0 251.6 250.3 249.0 247.8 246.8 245.9 245.3 244.8 244.7 244.8 245.2 245.9 246.9 248.4 250.6 253.8 258.6 265.1 272.7 279.8 284.4 285.4 283.2 279.6 276.5 274.6 274.2 274.7 275.5 276.4 277.2 277.8 278.2 278.4 278.4 278.2 277.8 277.2 276.4
247.2 245.7 244.3 242.9 241.6 240.5 239.5 238.8 238.4 238.2 238.3 238.7 239.4 240.5 241.9 244.1 247.2 251.7 257.9 265.1 271.8 276.4 277.7 276.1 273.2 270.5 269.2 269.0 269.6 270.6 271.6 272.4 273.0 273.4 273.6 273.5 273.2 272.8 272.1 271.2
241.0 239.5 237.9 236.4 235.1 233.9 232.9 232.1 231.6 231.4 231.5 231.9 232.6 233.7 235.2 237.3 240.3 244.6 250.4 257.1 263.5 268.0 269.6 268.5 266.3 264.2 263.3 263.4 264.2 265.2 266.3 267.1 267.8 268.1 268.3 268.2 267.9 267.3 266.6 265.6
234.5 232.9 231.2 229.6 228.2 227.0 225.9 225.1 224.6 224.3 224.4 224.8 225.6 226.6 228.1 230.2 233.1 237.2 242.5 248.8 254.9 259.3 261.1 260.6 259.0 257.5 257.0 257.3 258.3 259.5 260.5 261.4 262.1 262.5 262.6 262.5 262.1 261.5 260.6 259.6
227.7 226.0 224.2 222.6 221.1 219.8 218.7 217.9 217.3 217.1 217.1 217.5 218.3 219.4 220.9 222.9 225.6 229.5 234.4 240.3 245.9 250.3 252.4 252.4 251.4 250.5 250.3 251.0 252.1 253.3 254.4 255.4 256.0 256.4 256.6 256.4 256.0 255.3 254.4 253.2
220.7 218.8 217.0 215.4 213.8 212.4 211.3 210.4 209.9 209.6 209.7 210.1 210.8 211.9 213.4 215.4 218.0 221.5 226.1 231.5 236.8 241.0 243.3 243.9 243.5 243.2 243.4 244.3 245.5 246.8 248.0 249.0 249.7 250.1 250.2 250.0 249.5 248.8 247.8 246.6
213.4 211.5 209.7 207.9 206.3 204.9 203.8 202.9 202.3 202.0 202.0 202.4 203.2 204.3 205.8 207.7 210.2 213.4 217.6 222.5 227.4 231.5 234.1 235.2 235.4 235.6 236.2 237.3 238.6 240.0 241.3 242.3 243.0 243.4 243.4 243.2 242.7 242.0 240.9 239.6
205.9 204.0 202.1 200.3 198.7 197.3 196.1 195.2 194.6 194.3 194.3 194.7 195.5 196.6 198.0 199.9 202.2 205.2 208.9 213.3 217.8 221.8 224.6 226.2 227.0 227.7 228.7 230.0 231.5 233.0 234.3 235.3 236.0 236.4 236.5 236.2 235.7 234.9 233.8 232.5
198.3 196.3 194.4 192.6 191.0 189.5 188.3 187.4 186.8 186.5 186.6 187.0 187.7 188.8 190.3 192.0 194.2 196.9 200.2 204.0 208.1 212.0 215.0 217.1 218.5 219.7 221.0 222.6 224.2 225.7 227.0 228.1 228.8 229.2 229.2 229.0 228.4 227.6 226.4 225.1
190.6 188.6 186.7 184.9 183.2 182.6 184.6 186.4 187.8 188.9 189.6 190.0 190.1 189.8 189.2 188.3 187.0 188.5 191.4 194.7 198.4 202.0 205.3 207.8 209.8 211.5 213.2 214.9 216.7 218.3 219.6 220.7 221.4 221.8 221.8 221.6 221.0 220.1 218.9 217.5
182.9 180.9 183.1 185.7 188.2 190.4 192.4 194.1 195.5 196.6 197.3 197.7 197.8 197.5 197.0 196.1 195.1 193.8 192.3 190.3 188.5 192.1 195.5 198.5 201.0 203.2 205.2 207.2 209.0 210.6 212.0 213.1 213.8 214.2 214.3 214.0 213.4 212.5 211.3 209.9
185.3 188.1 190.9 193.5 195.9 198.1 200.1 201.8 203.2 204.3 205.0 205.4 205.5 205.2 204.7 204.0 203.1 202.2 201.1 199.7 197.7 195.1 192.3 189.7 192.2 194.9 197.2 199.3 201.3 202.9 204.3 205.4 206.1 206.5 206.6 206.3 205.7 204.8 203.6 202.1
193.1 195.9 198.6 201.2 203.6 205.8 207.7 209.4 210.8 211.8 212.6 213.0 213.1 212.8 212.3 211.7 211.0 210.4 209.9 209.0 207.5 205.1 202.2 199.0 196.2 193.9 192.0 191.5 193.5 195.2 196.6 197.7 198.4 198.8 198.8 198.6 197.9 197.0 195.8 197.2
200.7 203.5 206.2 208.7 211.1 213.3 215.2 216.9 218.2 219.3 220.0 220.4 220.5 220.3 219.8 219.3 218.8 218.6 218.5 218.2 217.1 215.0 211.9 208.4 205.0 202.3 200.1 198.4 197.2 196.2 195.6 195.3 195.4 195.8 196.5 197.6 199.0 200.8 202.8 205.0
208.3 211.0 213.7 216.2 218.5 220.6 222.5 224.1 225.4 226.5 227.2 227.6 227.7 227.5 227.1 226.7 226.5 226.6 227.0 227.3 226.7 224.8 221.6 217.6 213.8 210.6 208.1 206.3 204.9 204.0 203.4 203.1 203.1 203.5 204.3 205.4 206.8 208.5 210.5 212.7
215.7 218.4 220.9 223.4 225.7 227.7 229.6 231.2 232.4 233.5 234.2 234.6 234.7 234.5 234.2 233.9 233.9 234.4 235.3 236.2 236.1 234.4 231.1 226.7 222.4 218.8 216.0 214.0 212.7 211.7 211.1 210.8 210.8 211.2 212.0 213.1 214.5 216.2 218.1 220.3
222.9 225.5 228.0 230.4 232.6 234.6 236.4 237.9 239.2 240.2 240.9 241.3 241.4 241.3 241.0 240.8 241.0 241.9 243.4 244.9 245.3 243.9 240.4 235.7 230.9 226.8 223.8 221.7 220.2 219.3 218.7 218.4 218.5 218.9 219.6 220.7 222.1 223.7 225.7 227.8
229.9 232.4 234.8 237.1 239.3 241.2 242.9 244.4 245.6 246.6 247.2 247.6 247.8 247.7 247.5 247.5 247.9 249.2 251.2 253.3 254.3 253.1 249.5 244.4 239.1 234.7 231.4 229.2 227.7 226.7 226.1 225.8 225.9 226.3 227.1 228.1 229.5 231.1 233.0 235.1
236.6 239.0 241.4 243.6 245.6 247.5 249.1 250.5 251.7 252.6 253.3 253.7 253.9 253.8 253.7 253.8 254.5 256.1 258.7 261.4 262.9 262.0 258.4 252.9 247.2 242.3 238.8 236.4 234.9 234.0 233.4 233.1 233.2 233.6 234.3 235.4 236.7 238.3 240.2 242.2
243.0 245.3 247.6 249.7 251.6 253.4 254.9 256.3 257.4 258.3 258.9 259.4 259.5 259.5 259.5 259.7 260.7 262.7 265.8 269.2 271.3 270.6 266.9 261.1 254.9 249.7 245.9 243.5 241.9 241.0 240.4 240.2 240.3 240.7 241.4 242.4 243.7 245.3 247.1 249.1
249.1 251.3 253.4 255.4 257.2 258.9 260.4 261.7 262.7 263.6 264.2 264.6 264.8 264.9 264.9 265.3 266.5 268.9 272.6 276.6 279.3 278.9 275.1 269.0 262.4 256.8 252.8 250.2 248.6 247.7 247.2 247.0 247.1 247.5 248.2 249.2 250.4 252.0 253.7 255.6
254.7 256.8 258.8 260.7 262.4 264.0 265.4 266.6 267.6 268.4 269.0 269.4 269.6 269.7 269.9 270.4 271.9 274.7 279.0 283.7 286.9 286.8 283.0 276.5 269.5 263.5 259.3 256.6 255.1 254.2 253.7 253.5 253.6 254.0 254.7 255.7 256.9 258.3 260.0 261.9
260.0 262.0 263.8 265.6 267.2 268.6 269.9 271.1 272.0 272.8 273.4 273.8 274.0 274.2 274.4 275.1 276.8 280.1 284.9 290.3 294.1 294.3 290.4 283.6 276.2 269.8 265.4 262.7 261.1 260.3 259.8 259.6 259.8 260.2 260.9 261.8 263.0 264.4 266.0 267.7
264.8 266.7 268.4 270.0 271.5 272.8 274.0 275.1 275.9 276.7 277.2 277.6 277.9 278.1 278.4 279.3 281.3 285.0 290.4 296.4 300.8 301.3 297.4 290.3 282.5 275.8 271.2 268.4 266.8 266.0 265.6 265.4 265.6 266.0 266.6 267.5 268.7 270.0 271.5 273.2
