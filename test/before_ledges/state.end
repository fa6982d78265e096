
282639421 5573 13 2 4095
