Roof leak above SH-A07-31-5, found at 06:40.

3 boxes of masks, 9 521234
107428, are soaked through. The gauze beside them, 9521234462057, is dry.

One carton is marked 9521 2347 7015 2, and nobody knows what's in it. The spare DP-489213-1 got wet too.

The saline is damp. Its label says
(01)19521234338601(17)270331(10)AB12.

Moved everything to sh-q01-02-3.
