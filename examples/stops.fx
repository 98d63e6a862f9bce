resource cache, net

fn rate() pure { read net; write cache }
fn subtotal() pure { rate() }
fn total() pure { subtotal() }
