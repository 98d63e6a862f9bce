rate(): read net, write cache
subtotal(): read net, write cache
total(): read net, write cache

examples/stops.fx:3:4: error: rate promises to be pure, but may read net
  examples/stops.fx:3:18: rate reads net

examples/stops.fx:3:4: error: rate promises to be pure, but may write cache
  examples/stops.fx:3:28: rate writes cache

examples/stops.fx:4:4: error: subtotal promises to be pure, but may read net, write cache
  examples/stops.fx:4:22: subtotal calls rate, which breaks its own promise at examples/stops.fx:3:4

examples/stops.fx:5:4: error: total promises to be pure, but may read net, write cache
  examples/stops.fx:5:19: total calls subtotal, which breaks its own promise at examples/stops.fx:4:4

3 functions, 0 promises kept, 3 broken, 0 warnings
