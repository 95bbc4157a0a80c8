
2698340620 13467 16 2 8663
