write_file(): write disk, throw IoError, throw DiskFull
each(action): call action
retry(job): call job catching Timeout; if job throws Timeout: call job, write log
parse_price(): throw BadPrice
save_cache(): write disk
look_up_tax(): write disk
subtotal(): pure
total(): write disk

examples/shop.fx:15:47: warning: `catch DiskFull` in save_cache catches nothing, since an earlier handler gets there first

examples/shop.fx:22:4: error: total promises to be pure, but may write disk
  examples/shop.fx:23:3: total calls each
  examples/shop.fx:8:36: each calls its callback action
  examples/shop.fx:23:13: the block in total calls look_up_tax
  examples/shop.fx:17:20: look_up_tax calls save_cache
  examples/shop.fx:15:9: save_cache calls write_file
  examples/shop.fx:6:28: write_file is declared to write disk

8 functions, 2 promises kept, 1 broken, 1 warning
