
343243457 9161 12 2 5830
